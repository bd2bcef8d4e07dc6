// How a trial begins and ends, what marks it as by hand, and that its speed makes no difference.
import shading { Vec2, vec2 }
import ../rules/candle { steps_per_second }
import ../rules/helpers { all_liquid, lone_wick }
import ../rules/mold { Mold }
import ../rules/report { Shares }
import ../rules/trial { WickEnd }
import ../studio { Settings, Studio, Tool }
import ../tally
import ./studio_helpers { Breeze, Speed, burn_out, poured, run, run_ticks }

test "a trial begins in the draft that's set when its mold is full" {
  var studio = Studio.pouring(Mold(:pillar, :sunset, :thick))
  run(edit studio, 1, Settings { breeze: 0.2 }, vec2(2, 140))
  run(edit studio, 1, Settings { breeze: -0.6 })
  expect studio.candle.steps > 0 and studio.trial.breeze == -0.6 and not studio.trial.is_by_hand
}

test "a trial is by hand if a tool is held, or the draft is changed, for even one step" {
  (settings, hand) = each<(Settings, Vec2?)>(
    (Settings { tool: :blow }, vec2(2, 140)),
    (Settings { tool: :match }, vec2(2, 140)),
    (Settings { tool: :ladle }, vec2(2, 140)),
    (Settings { tool: :spoon }, vec2(2, 140)),
    (Settings { breeze: 0.1 }, none),
  )
  var studio = poured(Mold(:orb, :sunset, :thin))
  studio.tick(Settings {}, none)
  expect not studio.trial.is_by_hand
  studio.tick(settings, hand)
  studio.tick(Settings {}, none)
  expect studio.trial.is_by_hand and studio.trial.breeze == 0
}

test "a trial can be stopped only once it has had a flame" {
  var studio = poured(Mold(:pillar, :sunset, :thick))
  studio.tick(Settings {}, none)
  expect studio.trial.stopped(studio.candle) is none
  run(edit studio, 3)
  outcome = studio.trial.stopped(studio.candle) else panic("no outcome")
  expect outcome.is_stopped and outcome.wicks == [WickEnd { thickness: :thick, state: :burning }]
}

test "a trial whose wick never catches ends with the first match" {
  var mold = lone_wick(:thin)
  mold.reshape(vec2(20, 0), 6, true)
  var studio = Studio.pouring(mold)
  outcome = burn_out(edit studio)
  expect studio.candle.steps == 2 * steps_per_second and outcome.report.burn_steps == 0
  expect outcome.report.shares == Shares { burned: 0, spilled: 0, left: 100 }
  expect outcome.wicks == [WickEnd { thickness: :thin, state: :unlit }]
}

test "a taper that has starved keeps its ending, until it's relit by hand and ends again" {
  set_time_limit(480s)
  var studio = poured(Mold(:taper, :sunset, :thick))
  first = burn_out(edit studio, Settings { speed: 8 })
  expect tally.clock(first.report.burn_steps) == "6:14" and first.wicks[0].state == :starved
  expect not first.is_by_hand and not first.is_stopped

  run(edit studio, 3, Settings { tool: :ladle }, vec2(90.5, 30))
  expect studio.trial.ending == first and studio.trial.burn_steps == first.report.burn_steps
  expect studio.trial.stopped(studio.candle) is none
  wick = studio.candle.wicks[0]
  run(edit studio, 3, Settings { tool: :match }, wick.point_at(wick.tip))
  expect studio.trial.stopped(studio.candle)?.is_stopped == true

  run(edit studio, 30)
  second = studio.trial.ending else panic("no ending")
  expect studio.trial.is_over and second.wicks[0].state == :starved
  expect second.is_by_hand and second.report.burn_steps > first.report.burn_steps
}

// Speeds and pauses.

test "in still air, a candle burns and melts the same amounts at every speed" {
  set_time_limit(120s)
  speed = each(1, 3, 8)
  var studio = Studio.pouring(Mold(:trio, :sunset, :thick))
  while studio.candle.steps < 30 * steps_per_second { studio.tick(Settings { speed }, none) }
  expect studio.candle.body.wax.burned.total == 4_370_507
  expect all_liquid(studio.candle.body) == 633_709
}

type Ticks = Int where 1 <= it <= 30
type Pace = run(Speed, Ticks) | pause(Tool, Breeze, Ticks)
type Paces = List<Pace> where it.size <= 8

test "a candle in a draft burns the same at any speeds, whatever is done in its pauses" (
  tenths: Breeze,
  paces: Paces,
) {
  set_time_limit(480s)
  (mold, breeze) = (Mold(:trio, :sunset, :thick), F32(tenths) / 10)
  var steady = Studio.pouring(mold), uneven = Studio.pouring(mold)
  run_ticks(edit uneven, 70, Settings { breeze })
  for pace in paces + [Pace.run(8, 30)] {
    match pace {
      :run(speed, ticks) => run_ticks(edit uneven, ticks, Settings { breeze, speed })
      :pause(tool, other, ticks) => {
        paused = Settings { tool, breeze: F32(other) / 10, speed: 0 }
        run_ticks(edit uneven, ticks, paused, vec2(40, 84))
      }
    }
  }

  while steady.candle.steps < uneven.candle.steps { steady.tick(Settings { breeze }, none) }
  expect steady.candle.body == uneven.candle.body and steady.candle.wicks == uneven.candle.wicks
  expect steady.trial == uneven.trial and not uneven.trial.is_by_hand
}
