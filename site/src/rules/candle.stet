// A candle from its pouring to its last drop. This puts the other rules together.
import random { Rng }
import shading { Vec2 }
import ./blend { Dye }
import ./body { Body }
import ./collapse
import ./draft { Draft }
import ./flame { Flame, height_for, lean_in }
import ./flow
import ./grid
import ./heat
import ./mold { Mold }
import ./spoon { Spoon }
import ./wax { Wax, full, max_wicks, place_count, spoon_bowl }
import ./wick { Wick }

pub const steps_per_second = 60

// A match heats wax as much as a flame that burns this many specks a step.
const match_fuel = 850
const match_reach: F32 = 9

// A ladle pours this many specks in a step, well above the melting point. A spoon fills as fast,
// and tips out just as a ladle pours.
const ladleful = 6000
const ladle_warmth = 1.7

const steps_per_fall = 3

// What's being done to the candle.
pub data Influence {
  draft: Draft = Draft.even(0),
  match_at: Vec2? = none,
  ladle: (Vec2, Dye)? = none,
  spoon: Spoon? = none,
}

pub type Candle {
  pub readonly body: Body,
  pub readonly wicks: List<Wick>,
  pub readonly steps: Int = 0,
  rng: Rng,
}
  // Each wick has fibers of its own.
  claim @wicks.size <= max_wicks and every k, wick in @wicks { wick.fibers == grid.cell_count + k }
  // The spoon's wax is all liquid, and there's never more than 20 mm² of it.
  claim @body.wax.solid(spoon_bowl) == 0 and @body.wax.liquid(spoon_bowl) <= 20 * full

pub fn Candle.new(mold: Mold, seed: Int) -> Candle {
  // What's poured is what the mold holds, color by color, and it has all set in its place.
  claim every dye: Dye {
    result.body.wax.poured.of(dye) == mold.holds_in(grid.cell_count, dye)
  }

  claim result.body.is_cast_up_to(grid.cell_count, mold)

  // It has the mold's wicks, unlit, and each stands its own length clear of the wax.
  claim result.wicks.size == mold.wicks.size and result.steps == 0
  claim every k, wick in result.wicks {
    wick.column == mold.wicks[k].column
      and wick.thickness == mold.wicks[k].thickness
      and wick.state == :unlit
      and identical(wick.tip, F32(mold.height_at(wick.column)) + wick.thickness.length)
  }

  // They run from left to right, which is the order that they're lit, fed and listed in.
  claim every k in 1..result.wicks.size { result.wicks[k - 1].column <= result.wicks[k].column }

  var body = Body(), wicks = List<Wick>()
  for row in 0..grid.height { body.cast_row(mold, row) }
  for k, plan in mold.wicks {
    level = F32(mold.height_at(plan.column))
    wicks.push(Wick(plan.column, plan.thickness, grid.cell_count + k, level))
  }

  Candle { body, wicks, rng: random.new(seed) }
}

// Whether the match is held near enough to a wick's tip to light it.
pub fn Influence.has_match_at(self, wick: Wick) -> Bool {
  @match_at is some(head) and (head - wick.point_at(wick.tip)).length() < match_reach
}

// How many specks of a dye the ladle adds: a ladleful, or as much as fits in the cell at its spout.
pub spec fn Influence.ladled(self, dye: Dye, wax: Wax) -> Int {
  (spout, ladle_dye) = @ladle else return 0
  at = grid.cell_at(spout) else return 0
  if dye == ladle_dye { min(ladleful, wax.room(at)) } else { 0 }
}

// Whether a wick kept its rule in a step, with nothing else putting wax in its fibers or taking
// any.
pub spec fn is_kept_by(
  before: Wick,
  after: Wick,
  influence: Influence,
  old_wax: Wax,
  wax: Wax,
) -> Bool {
  after.follows(
    before,
    influence.has_match_at(before),
    old_wax.amount(before.fibers),
    wax.amount(before.fibers),
  )
}

pub fn Candle.step(edit self, influence: Influence) {
  // The only wax that burns is the flames' fuel, and the only wax that's added is the ladle's.
  claim @body.wax.burned.total == old @body.wax.burned.total + @wicks.sum(wick => wick.fuel)
  claim every dye: Dye {
    @body.wax.poured.of(dye) == old @body.wax.poured.of(dye) + influence.ladled(dye, old @body.wax)
  }

  claim @wicks.size == old @wicks.size and @steps == old @steps + 1
  claim every k, wick in @wicks {
    is_kept_by((old @wicks)[k], wick, influence, old @body.wax, @body.wax)
  }

  // Only holding the spoon puts wax in it, and only tipping it takes any out, at 36 mm² a second at
  // most.
  spec had = old @body.wax.liquid(spoon_bowl)
  claim match influence.spoon {
    some(:held(_)) => 0 <= (@body.wax.liquid(spoon_bowl) - had) * steps_per_second <= 36 * full
    some(:tipped(_)) => 0 <= (had - @body.wax.liquid(spoon_bowl)) * steps_per_second <= 36 * full
    none => @body.wax.places[spoon_bowl] == old @body.wax.places[spoon_bowl]
  }

  // No flame lights itself, and no wax burns without one.
  claim if influence.match_at is none {
    every k, wick in @wicks { wick.state != :burning or (old @wicks)[k].state == :burning }
  }

  claim if @wicks.all(wick => wick.state != :burning) {
    @body.wax.burned.total == old @body.wax.burned.total
  }

  @steps += 1
  if influence.match_at is some(head) {
    match_flame(head, influence.draft).radiate(edit @body, match_fuel, edit @rng)
  }

  if influence.ladle is some((spout, dye)) and grid.cell_at(spout) is some(at) {
    @body.pour(at, dye, ladleful, ladle_warmth)
  }

  match influence.spoon {
    some(:held(hand)) => spoon.dip(edit @body, hand, ladleful)
    some(:tipped(spout)) => spoon.tip(edit @body, spout, ladleful, ladle_warmth)
    none => {}
  }

  spec in_spoon = @body.wax.places[spoon_bowl]
  for k, edit wick in @wicks {
    // The wicks so far have kept their rule, and nothing has touched the others' fibers.
    invariant every j in 0..k {
      is_kept_by((old @wicks)[j], @wicks[j], influence, old @body.wax, @body.wax)
    }

    invariant every at in grid.cell_count + k..spoon_bowl {
      @body.wax.places[at] == old @body.wax.places[at]
    }

    invariant @body.wax.places[spoon_bowl] == in_spoon

    burn(edit wick, edit @body, influence, edit @rng)
  }

  cells = @body.lively_cells(is_mirrored: @steps % 2 == 0)
  heat.step(edit @body, cells, influence.draft)
  flow.step(edit @body, cells, influence.draft, edit @rng)
  if @steps % steps_per_fall == 0 { collapse.step(edit @body) }
}

fn burn(edit wick: Wick, edit body: Body, influence: Influence, edit rng: Rng) {
  // The heat comes from a flame of the fuel's height, and is that fuel's heat.
  claim before Flame.radiate(flame, _, fuel, _) { fuel > 0 and flame.height == height_for(fuel) }

  claim is_kept_by(old wick, wick, influence, old body.wax, body.wax)
  claim body.wax.burned.total == old body.wax.burned.total + wick.fuel
  claim body.wax.poured == old body.wax.poured
  claim every at in grid.cell_count..place_count {
    at == wick.fibers or body.wax.places[at] == old body.wax.places[at]
  }

  has_match = influence.has_match_at(wick)
  wick.step(edit body, has_match)
  if wick.fuel > 0 {
    flame_on(wick, influence.draft).radiate(edit body, wick.fuel, edit rng)
  }

  wick.melt_down(edit body, has_match)
}

// A flame wraps the end of its wick, and leaves a gap above the wax.
pub fn flame_on(wick: Wick, draft: Draft) -> Flame {
  claim result.height == height_for(wick.fuel)

  root =
    wick.point_at(wick.level + (wick.tip - wick.level - wick.thickness.length * 0.7).clamp(0.5, 7))
  Flame { root, height: height_for(wick.fuel), lean: lean_in(draft.across(wick.column)) }
}

pub fn match_flame(head: Vec2, draft: Draft) -> Flame {
  Flame { root: Vec2 { ..head, y: head.y - 2 }, height: 13, lean: lean_in(draft.at(head)) }
}
