// The figures and words that the page shows about a candle.
import fields
import ./rules/blend { Blend, Dye }
import ./rules/candle { steps_per_second }
import ./rules/report { Report }
import ./rules/trial { WickEnd }
import ./rules/wax { Wax, full, liquid_in, solid_in }
import ./rules/flame { height_for }
import ./rules/wick { Wick }

// The figures are in square millimeters of the cut face, which is to say in cells.
pub data Account { color: Text, solid: Int, liquid: Int, burned: Int, poured: Int }
pub Account is fields.Fields

// Whether a row adds up, and has each figure right to within one square millimeter.
pub spec fn Account.is_true_of(self, wax: Wax, dye: Dye) -> Bool {
  @color == dye.name
    and @solid + @liquid + @burned == @poured
    and (@solid * full - solid_in(wax.places, dye)).abs() < full
    and (@liquid * full - liquid_in(wax.places, dye)).abs() < full
    and (@burned * full - wax.burned.of(dye)).abs() < full
    and (@poured * full - wax.poured.of(dye)).abs() < full
}

// Counts the wax that's really in the cells, so the table would show it if any went missing.
pub fn accounts(wax: Wax) -> List<Account> {
  spec poured_dyes = Dye.all.filter(dye => wax.poured.of(dye) > 0)
  claim result.size == poured_dyes.size
  claim every k, dye in poured_dyes { result[k].is_true_of(wax, dye) }

  var solid = Blend(), liquid = Blend()
  for at, held in wax.places {
    invariant every dye: Dye {
      solid.of(dye) == solid_in(wax.places[..at], dye)
        and liquid.of(dye) == liquid_in(wax.places[..at], dye)
    }

    if held.solid.total > 0 { solid.add(held.solid) }
    if held.liquid.total > 0 { liquid.add(held.liquid) }
  }

  used = Dye.all.filter(dye => wax.poured.of(dye) > 0)
  used.map(
    dye => account(dye, solid.of(dye), liquid.of(dye), wax.burned.of(dye), wax.poured.of(dye))
  )
}

// Rounding the running totals, and not each part, keeps the rounded figures adding up.
fn account(dye: Dye, solid: Size, liquid: Size, burned: Size, poured: Size) -> Account {
  claim if solid + liquid + burned == poured {
    result.solid + result.liquid + result.burned == result.poured
  }

  Account {
    color: dye.name,
    solid: in_cells(solid),
    liquid: in_cells(solid + liquid) - in_cells(solid),
    burned: in_cells(solid + liquid + burned) - in_cells(solid + liquid),
    poured: in_cells(poured),
  }
}

fn in_cells(specks: Int) -> Int { (specks + full / 2) / full }

pub fn describe_wick(wick: Wick) -> Text {
  news = match wick.state {
    :unlit => "not lit"
    :burning => "{height_for(wick.fuel).to_fixed(0)} mm flame"
    :drowned => "drowned in wax"
    :starved => "starved of wax"
  }

  "{wick.thickness.label} wick: {news}"
}

pub fn describe_end(wick: WickEnd) -> Text {
  "{wick.thickness.label}, {if wick.state == :unlit { "not lit" } else { wick.state.name }}"
}

pub fn describe_breeze(breeze: F32) -> Text {
  if breeze == 0 { return "Still air" }
  side = if breeze < 0 { "left" } else { "right" }
  "{(breeze.abs() * 100).to_fixed(0)}% to the {side}"
}

// As m:ss, rounded down.
pub fn clock(steps: Size) -> Text {
  seconds = steps / steps_per_second
  "{seconds / 60}:{(seconds % 60).zero_pad(2)}"
}

test clock {
  0       => "0:00"
  3599    => "0:59"
  3600    => "1:00"
  219_900 => "61:05"
}

pub table Figure | label: Str {
  time           | "Burn time"
  burned         | "Burned"
  spilled        | "Spilled"
  left           | "Left"
  tunnel         | "Deepest tunnel"
}

pub fn Figure.text_in(self, report: Report) -> Text {
  match self {
    :time => clock(report.burn_steps)
    :burned => percent(report.shares?.burned)
    :spilled => percent(report.shares?.spilled)
    :left => percent(report.shares?.left)
    :tunnel => "{report.deepest_tunnel} mm"
  }
}

fn percent(share: Int?) -> Text { "{share else return "–"}%" }

test "each color that was poured has its own account" {
  var wax = Wax()
  for at in 0..7 {
    _ = wax.pour(at, if at < 6 { :jade } else { :honey }, full)
  }

  for at in 0..3 { _ = wax.freeze(at, full) }
  _ = wax.burn(3, full)
  expect accounts(wax) == [
    Account { color: "honey", solid: 0, liquid: 1, burned: 0, poured: 1 },
    Account { color: "jade", solid: 3, liquid: 2, burned: 1, poured: 6 },
  ]
}
