import ./rules/helpers { air_along, air_crossed, all_liquid, lone_wick, set_in, wax_in_air }
import ./rules/report { Shares }
import ./rules/shapes { Shape }
import ./rules/thickness { Thickness }
import ./rules/trial { WickEnd }
import ./rules/wax { full }
import ./tally
import ./tests/studio_helpers { Breeze, Speed, burn_out, poured, run, run_ticks }

test "a flame that burns low beside a candle isn't lifted or drowned by the drips above it" {
  set_time_limit(480s)
  (shape, breeze) = each((Shape.spruce, F32(0)), (Shape.hourglass, F32(-1)))
  var mold = Mold(shape, :sunset, :thick)
  for column in [62, 75, 105, 118] { mold.toggle_wick(column, :thick) }
  var studio = poured(mold)
  for _ in 0..90 * steps_per_second {
    before = studio.candle.wicks.map(wick => (wick, air_along(wick, studio.candle.body)))
    studio.tick(Settings { breeze }, none)
    for k, (wick, air) in before { expect air_crossed(air, wick, studio.candle.wicks[k]) <= 2 }
  }
}

test "in still air, a candle burns and melts the same amounts at every speed" {
  set_time_limit(120s)
  speed = each(1, 3, 8)
  var studio = Studio.pouring(Mold(:trio, :sunset, :thick))
  while studio.candle.steps < 30 * steps_per_second { studio.tick(Settings { speed }, none) }
  expect studio.candle.body.wax.burned.total == 4_370_507
  expect all_liquid(studio.candle.body) == 633_709
}

type Ticks = Int where 1 <= it <= 30
type Pace = run(Speed, Ticks) | pause(Tool, Breeze, Ticks)
type Paces = List<Pace> where it.size <= 8

test "a candle in a draft burns the same at any speeds, whatever is done in its pauses" (
  tenths: Breeze,
  paces: Paces,
) {
  set_time_limit(480s)
  (mold, breeze) = (Mold(:trio, :sunset, :thick), F32(tenths) / 10)
  var steady = Studio.pouring(mold), uneven = Studio.pouring(mold)
  run_ticks(edit uneven, 70, Settings { breeze })
  for pace in paces + [Pace.run(8, 30)] {
    match pace {
      :run(speed, ticks) => run_ticks(edit uneven, ticks, Settings { breeze, speed })
      :pause(tool, other, ticks) => {
        paused = Settings { tool, breeze: F32(other) / 10, speed: 0 }
        run_ticks(edit uneven, ticks, paused, vec2(40, 84))
      }
    }
  }

  while steady.candle.steps < uneven.candle.steps { steady.tick(Settings { breeze }, none) }
  expect steady.candle.body == uneven.candle.body and steady.candle.wicks == uneven.candle.wicks
  expect steady.trial == uneven.trial and not uneven.trial.is_by_hand
}

test "a trial is by hand if a tool is held, or the draft is changed, for even one step" {
  (settings, hand) = each<(Settings, Vec2?)>(
    (Settings { tool: :blow }, vec2(2, 140)),
    (Settings { tool: :light }, vec2(2, 140)),
    (Settings { tool: :ladle }, vec2(2, 140)),
    (Settings { tool: :spoon }, vec2(2, 140)),
    (Settings { breeze: 0.1 }, none),
  )
  var studio = poured(Mold(:orb, :sunset, :thin))
  studio.tick(Settings {}, none)
  expect not studio.trial.is_by_hand
  studio.tick(settings, hand)
  studio.tick(Settings {}, none)
  expect studio.trial.is_by_hand and studio.trial.breeze == 0
}

test "a trial begins in the draft that's set when its mold is full" {
  var studio = Studio.pouring(Mold(:pillar, :sunset, :thick))
  run(edit studio, 1, Settings { breeze: 0.2 }, vec2(2, 140))
  run(edit studio, 1, Settings { breeze: -0.6 })
  expect studio.candle.steps > 0 and studio.trial.breeze == -0.6 and not studio.trial.is_by_hand
}

test "a trial can be stopped only once it has had a flame" {
  var studio = poured(Mold(:pillar, :sunset, :thick))
  studio.tick(Settings {}, none)
  expect studio.trial.stopped(studio.candle) is none
  run(edit studio, 3)
  outcome = studio.trial.stopped(studio.candle) else panic("no outcome")
  expect outcome.is_stopped and outcome.wicks == [WickEnd { thickness: :thick, state: :burning }]
}

test "a trial whose wick never catches ends with the first match" {
  var mold = lone_wick(:thin)
  mold.reshape(vec2(20, 0), 6, true)
  var studio = Studio.pouring(mold)
  outcome = burn_out(edit studio)
  expect studio.candle.steps == 2 * steps_per_second and outcome.report.burn_steps == 0
  expect outcome.report.shares == Shares { burned: 0, spilled: 0, left: 100 }
  expect outcome.wicks == [WickEnd { thickness: :thin, state: :unlit }]
}

test "a taper that has starved keeps its ending, until it's relit by hand and ends again" {
  set_time_limit(480s)
  var studio = poured(Mold(:taper, :sunset, :thick))
  first = burn_out(edit studio, Settings { speed: 8 })
  expect tally.clock(first.report.burn_steps) == "6:14" and first.wicks[0].state == :starved
  expect not first.is_by_hand and not first.is_stopped

  run(edit studio, 3, Settings { tool: :ladle }, vec2(90.5, 30))
  expect studio.trial.ending == first and studio.trial.burn_steps == first.report.burn_steps
  expect studio.trial.stopped(studio.candle) is none
  wick = studio.candle.wicks[0]
  run(edit studio, 3, Settings { tool: :light }, wick.point_at(wick.tip))
  expect studio.trial.stopped(studio.candle)?.is_stopped == true

  run(edit studio, 30)
  second = studio.trial.ending else panic("no ending")
  expect studio.trial.is_over and second.wicks[0].state == :starved
  expect second.is_by_hand and second.report.burn_steps > first.report.burn_steps
}

// A minute after it has gone out.
fn cooled(mold: Mold, breeze: F32) -> Studio {
  var studio = Studio.pouring(mold)
  _ = burn_out(edit studio, Settings { breeze })
  run(edit studio, 60, Settings { breeze })
  studio
}

test "a pillar that burns out in a draft leaves drips downwind, and no wax in the air" {
  set_time_limit(900s)
  studio = cooled(Mold(:pillar, :sunset, :medium), each(1, 0.2))
  expect wax_in_air(studio.candle.body) == []
  expect set_in(studio.candle.body, (113, 180), (10, 149)).total > 30 * full
  rows = tally.accounts(studio.candle.body.wax)
  expect rows.map(row => row.solid + row.liquid + row.burned) == [495, 945, 945, 990, 945]
}

test "all the solid wax that a narrow candle leaves is in its stub or on the tray" {
  set_time_limit(480s)
  var mold = lone_wick(:thick)
  for y in 0..=100 { mold.reshape(vec2(90.5, F32(y)), 6, true) }
  studio = cooled(mold, 0)
  expect wax_in_air(studio.candle.body) == []
  low = set_in(studio.candle.body, (0, 180), (0, 11))
  for row in tally.accounts(studio.candle.body.wax) {
    dye = Dye.from_name(row.color) else panic("not a dye")
    expect (row.solid * full - low.of(dye)).abs() < full
  }
}

test "a flame that runs down the outside of a candle isn't reported as a deep tunnel" {
  set_time_limit(900s)
  (shape, column) = each((Shape.pillar, 68), (Shape.hourglass, 115))
  thickness = each(Thickness.all)
  var mold = Mold(shape, :sunset, thickness)
  for touched in [grid.middle, column] { mold.toggle_wick(touched, thickness) }
  var studio = Studio.pouring(mold)
  report = burn_out(edit studio).report
  expect report.burn_steps > 20 * steps_per_second and report.deepest_tunnel < 20
}
