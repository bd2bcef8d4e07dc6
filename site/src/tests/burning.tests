// Long burns that nobody touches, and what they leave behind.
import shading { vec2 }
import ../rules/blend { Dye }
import ../rules/candle { steps_per_second }
import ../rules/grid
import ../rules/helpers { air_along, air_crossed, lone_wick, set_in, wax_in_air }
import ../rules/mold { Mold }
import ../rules/shapes { Shape }
import ../rules/thickness { Thickness }
import ../rules/wax { full }
import ../studio { Settings, Studio }
import ../tally
import ./studio_helpers { burn_out, poured, run }

// A minute after it has gone out.
fn cooled(mold: Mold, breeze: F32) -> Studio {
  var studio = Studio.pouring(mold)
  _ = burn_out(edit studio, Settings { breeze })
  run(edit studio, 60, Settings { breeze })
  studio
}

test "a flame that burns low beside a candle isn't lifted or drowned by the drips above it" {
  set_time_limit(480s)
  (shape, breeze) = each((Shape.spruce, F32(0)), (Shape.hourglass, F32(-1)))
  var mold = Mold(shape, :sunset, :thick)
  for column in [62, 75, 105, 118] { mold.toggle_wick(column, :thick) }
  var studio = poured(mold)
  for _ in 0..90 * steps_per_second {
    before = studio.candle.wicks.map(wick => (wick, air_along(wick, studio.candle.body)))
    studio.tick(Settings { breeze }, none)
    for k, (wick, air) in before { expect air_crossed(air, wick, studio.candle.wicks[k]) <= 2 }
  }
}

test "a flame that runs down the outside of a candle isn't reported as a deep tunnel" {
  set_time_limit(900s)
  (shape, column) = each((Shape.pillar, 68), (Shape.hourglass, 115))
  thickness = each(Thickness.all)
  var mold = Mold(shape, :sunset, thickness)
  for touched in [grid.middle, column] { mold.toggle_wick(touched, thickness) }
  var studio = Studio.pouring(mold)
  report = burn_out(edit studio).report
  expect report.burn_steps > 20 * steps_per_second and report.deepest_tunnel < 20
}

test "a pillar that burns out in a draft leaves drips downwind, and no wax in the air" {
  set_time_limit(900s)
  studio = cooled(Mold(:pillar, :sunset, :medium), each(1, 0.2))
  expect wax_in_air(studio.candle.body) == []
  expect set_in(studio.candle.body, (113, 180), (10, 149)).total > 30 * full
  rows = tally.accounts(studio.candle.body.wax)
  expect rows.map(row => row.solid + row.liquid + row.burned) == [495, 945, 945, 990, 945]
}

test "all the solid wax that a narrow candle leaves is in its stub or on the tray" {
  set_time_limit(480s)
  var mold = lone_wick(:thick)
  for y in 0..=100 { mold.reshape(vec2(90.5, F32(y)), 6, true) }
  studio = cooled(mold, 0)
  expect wax_in_air(studio.candle.body) == []
  low = set_in(studio.candle.body, (0, 180), (0, 11))
  for row in tally.accounts(studio.candle.body.wax) {
    dye = Dye.from_name(row.color) else panic("not a dye")
    expect (row.solid * full - low.of(dye)).abs() < full
  }
}
