// The figures by which one burn is compared with another.
import json { Json }
import ./grid
import ./mold { Mold }
import ./wax { Wax }

// In whole percents of all that was poured.
pub data Shares { burned: Int, spilled: Int, left: Int }
pub Shares is Json

// `burn_steps` counts the steps in which any wick burned. With no wax, there are no shares.
pub data Report { burn_steps: Size = 0, shares: Shares? = none, deepest_tunnel: Size = 0 }
pub Report is Json

// The specks in the cells that the mold didn't fill, solid or liquid.
pub spec fn spilled_from(mold: Mold, wax: Wax) -> Int {
  range_list(0, grid.cell_count).sum(at => if mold.hollow[at] { 0 } else { wax.amount(at) })
}

spec fn is_within_one(percent: Int, part: Int, whole: Int) -> Bool {
  (percent * whole - 100 * part).abs() < whole
}

// Whether the shares add up to 100, and each is within 1 of where the wax really is.
pub spec fn Shares.are_true_of(self, wax: Wax, mold: Mold) -> Bool {
  (poured, burned, spilled) = (wax.poured.total, wax.burned.total, spilled_from(mold, wax))
  @burned + @spilled + @left == 100
    and is_within_one(@burned, burned, poured)
    and is_within_one(@spilled, spilled, poured)
    and is_within_one(@left, poured - burned - spilled, poured)
}

pub fn shares_of(wax: Wax, mold: Mold) -> Shares? {
  claim (result is none) == (wax.poured.total == 0)
  claim if result is some(shares) { shares.are_true_of(wax, mold) }

  if wax.poured.total == 0 { return none }
  var spilled = 0
  for at in 0..grid.cell_count {
    if not mold.hollow[at] { spilled += wax.amount(at) }
  }

  // Rounding the running totals, and not each part, keeps the shares adding up.
  burned = percent_of(wax.burned.total, wax.poured.total)
  gone = percent_of(wax.burned.total + spilled, wax.poured.total)
  Shares { burned, spilled: gone - burned, left: 100 - gone }
}

fn percent_of(part: Int, whole: Int) -> Int { (200 * part + whole) / (2 * whole) }
