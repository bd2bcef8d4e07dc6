import ./rules/blend { Blend }
import ./rules/helpers { air_along, air_crossed, all_liquid, lone_wick, set_in, wax_in_air }
import ./rules/report { Shares }
import ./rules/shapes { Shape }
import ./rules/thickness { Thickness }
import ./rules/trial { WickEnd }
import ./rules/wax { full, spoon_bowl }
import ./tally
import ./tests/studio_helpers { Breeze, Speed, burn_out, poured, run, run_ticks }

test "a flame that burns low beside a candle isn't lifted or drowned by the drips above it" {
  set_time_limit(480s)
  (shape, breeze) = each((Shape.spruce, F32(0)), (Shape.hourglass, F32(-1)))
  var mold = Mold(shape, :sunset, :thick)
  for column in [62, 75, 105, 118] { mold.toggle_wick(column, :thick) }
  var studio = poured(mold)
  for _ in 0..90 * steps_per_second {
    before = studio.candle.wicks.map(wick => (wick, air_along(wick, studio.candle.body)))
    studio.tick(Settings { breeze }, none)
    for k, (wick, air) in before { expect air_crossed(air, wick, studio.candle.wicks[k]) <= 2 }
  }
}

test "in still air, a candle burns and melts the same amounts at every speed" {
  set_time_limit(120s)
  speed = each(1, 3, 8)
  var studio = Studio.pouring(Mold(:trio, :sunset, :thick))
  while studio.candle.steps < 30 * steps_per_second { studio.tick(Settings { speed }, none) }
  expect studio.candle.body.wax.burned.total == 4_370_507
  expect all_liquid(studio.candle.body) == 633_709
}

type Ticks = Int where 1 <= it <= 30
type Pace = run(Speed, Ticks) | pause(Tool, Breeze, Ticks)
type Paces = List<Pace> where it.size <= 8

test "a candle in a draft burns the same at any speeds, whatever is done in its pauses" (
  tenths: Breeze,
  paces: Paces,
) {
  set_time_limit(480s)
  (mold, breeze) = (Mold(:trio, :sunset, :thick), F32(tenths) / 10)
  var steady = Studio.pouring(mold), uneven = Studio.pouring(mold)
  run_ticks(edit uneven, 70, Settings { breeze })
  for pace in paces + [Pace.run(8, 30)] {
    match pace {
      :run(speed, ticks) => run_ticks(edit uneven, ticks, Settings { breeze, speed })
      :pause(tool, other, ticks) => {
        paused = Settings { tool, breeze: F32(other) / 10, speed: 0 }
        run_ticks(edit uneven, ticks, paused, vec2(40, 84))
      }
    }
  }

  while steady.candle.steps < uneven.candle.steps { steady.tick(Settings { breeze }, none) }
  expect steady.candle.body == uneven.candle.body and steady.candle.wicks == uneven.candle.wicks
  expect steady.trial == uneven.trial and not uneven.trial.is_by_hand
}

test "a trial is by hand if a tool is held, or the draft is changed, for even one step" {
  (settings, hand) = each<(Settings, Vec2?)>(
    (Settings { tool: :blow }, vec2(2, 140)),
    (Settings { tool: :light }, vec2(2, 140)),
    (Settings { tool: :ladle }, vec2(2, 140)),
    (Settings { tool: :spoon }, vec2(2, 140)),
    (Settings { breeze: 0.1 }, none),
  )
  var studio = poured(Mold(:orb, :sunset, :thin))
  studio.tick(Settings {}, none)
  expect not studio.trial.is_by_hand
  studio.tick(settings, hand)
  studio.tick(Settings {}, none)
  expect studio.trial.is_by_hand and studio.trial.breeze == 0
}

test "a trial begins in the draft that's set when its mold is full" {
  var studio = Studio.pouring(Mold(:pillar, :sunset, :thick))
  run(edit studio, 1, Settings { breeze: 0.2 }, vec2(2, 140))
  run(edit studio, 1, Settings { breeze: -0.6 })
  expect studio.candle.steps > 0 and studio.trial.breeze == -0.6 and not studio.trial.is_by_hand
}

test "a trial can be stopped only once it has had a flame" {
  var studio = poured(Mold(:pillar, :sunset, :thick))
  studio.tick(Settings {}, none)
  expect studio.trial.stopped(studio.candle) is none
  run(edit studio, 3)
  outcome = studio.trial.stopped(studio.candle) else panic("no outcome")
  expect outcome.is_stopped and outcome.wicks == [WickEnd { thickness: :thick, state: :burning }]
}

test "a trial whose wick never catches ends with the first match" {
  var mold = lone_wick(:thin)
  mold.reshape(vec2(20, 0), 6, true)
  var studio = Studio.pouring(mold)
  outcome = burn_out(edit studio)
  expect studio.candle.steps == 2 * steps_per_second and outcome.report.burn_steps == 0
  expect outcome.report.shares == Shares { burned: 0, spilled: 0, left: 100 }
  expect outcome.wicks == [WickEnd { thickness: :thin, state: :unlit }]
}

test "a taper that has starved keeps its ending, until it's relit by hand and ends again" {
  set_time_limit(480s)
  var studio = poured(Mold(:taper, :sunset, :thick))
  first = burn_out(edit studio, Settings { speed: 8 })
  expect tally.clock(first.report.burn_steps) == "6:14" and first.wicks[0].state == :starved
  expect not first.is_by_hand and not first.is_stopped

  run(edit studio, 3, Settings { tool: :ladle }, vec2(90.5, 30))
  expect studio.trial.ending == first and studio.trial.burn_steps == first.report.burn_steps
  expect studio.trial.stopped(studio.candle) is none
  wick = studio.candle.wicks[0]
  run(edit studio, 3, Settings { tool: :light }, wick.point_at(wick.tip))
  expect studio.trial.stopped(studio.candle)?.is_stopped == true

  run(edit studio, 30)
  second = studio.trial.ending else panic("no ending")
  expect studio.trial.is_over and second.wicks[0].state == :starved
  expect second.is_by_hand and second.report.burn_steps > first.report.burn_steps
}

// The ladle's dye is jade, which the Sunset colors don't have.
const spooning = Settings { tool: :spoon, dye: :jade }

fn pillar_at(seconds: Int, thickness: Thickness) -> Studio {
  var studio = poured(Mold(:pillar, :sunset, thickness))
  while studio.trial.burn_steps < seconds * steps_per_second { studio.tick(Settings {}, none) }
  studio
}

fn in_spoon(studio: Studio) -> Blend { studio.candle.body.wax.places[spoon_bowl].liquid }

test "a spoon in the pool fills with its colors as fast as the ladle pours, and stops at 20 mm²" {
  set_time_limit(240s)
  var studio = pillar_at(60, :medium)
  expect studio.candle.wicks[0].level.to_fixed(1) == "87.7"
  run_ticks(edit studio, steps_per_second / 4, spooning, vec2(90.5, 86))
  expect in_spoon(studio).total == 9 * full
  run_ticks(edit studio, 3 * steps_per_second / 4, spooning, vec2(90.5, 86))
  spoonful = in_spoon(studio)
  expect spoonful.total == 20 * full
  run(edit studio, 4, spooning, vec2(90.5, 86))
  expect in_spoon(studio) == spoonful and studio.candle.wicks[0].state == :burning
  expect spoonful.of(:honey) > spoonful.of(:scarlet) > 0
  expect spoonful.of(:honey) + spoonful.of(:scarlet) == spoonful.total
}

test "a spoon fills by the candle's time, wherever it's carried into liquid" {
  set_time_limit(240s)
  var studio = pillar_at(60, :medium)
  run(edit studio, 1, spooning, vec2(20, 86))
  run(edit studio, 1, Settings { ..spooning, speed: 0 }, vec2(90.5, 86))
  expect in_spoon(studio).total == 0
  for x in [F32(85), 95] { studio.tick(Settings { ..spooning, speed: 5 }, vec2(x, 86)) }
  expect in_spoon(studio).total == 6 * full
}

test "a spoon in solid wax or in the flame changes nothing, but marks the trial as by hand" {
  set_time_limit(240s)
  var studio = pillar_at(60, :medium), untouched = copy studio
  for height in [F32(40), 110] {
    run(edit studio, 3, spooning, vec2(90.5, height))
    expect in_spoon(studio).total == 0
    run(edit studio, 1, spooning)
    run(edit untouched, 4)
    expect studio.candle.body == untouched.candle.body
    expect studio.candle.wicks == untouched.candle.wicks and studio.flames() == untouched.flames()
  }

  expect studio.trial.stopped(studio.candle)?.is_by_hand == true
}

test "a spoon that takes all of a small pool starves its flame" {
  set_time_limit(480s)
  var studio = pillar_at(287, :thin)
  expect studio.candle.wicks[0].level.round() == 70
  var heights = List<F32>()
  for _ in 0..3 * steps_per_second {
    heights.extend(studio.flames().map(flame => flame.height))
    studio.tick(spooning, vec2(90.5, 70))
  }

  expect tally.describe(studio.candle.wicks[0]) == "Thin wick: starved of wax"
  expect heights[heights.size - 1] < 0.6 * heights[0]
  expect (in_spoon(studio).total - 13 * full).abs() <= 3 * full
}

fn with_spoonful() -> Studio {
  var studio = pillar_at(60, :medium)
  run(edit studio, 5, spooning, vec2(90.5, 86))
  studio
}

test "a spoonful stays liquid while it's carried, and sets on the tray under where it's let go" {
  set_time_limit(240s)
  var studio = with_spoonful()
  spoonful = in_spoon(studio)
  for y in 86..120 { studio.tick(spooning, vec2(90.5, F32(y))) }
  run(edit studio, 10, spooning, vec2(20, 30))
  expect in_spoon(studio) == spoonful and spoonful.total == 20 * full
  run(edit studio, 1, spooning)
  expect in_spoon(studio).total == 0 and studio.influence.spoon is none
  run(edit studio, 10, spooning)
  expect set_in(studio.candle.body, (0, 50), (0, 3)) == spoonful
}

test "a spoonful that's let go beside the wall leaves a drip on it, and the rest reaches the tray" {
  set_time_limit(240s)

  // This is over before the pool spills any wax of its own.
  var studio = pillar_at(20, :medium)
  run(edit studio, 5, spooning, vec2(90.5, 93))
  studio.tick(spooning, vec2(each(67.5, 66.5), 60))

  // The spoon's wax melts some of the wall near the spout, so that's counted in both figures.
  before = set_in(studio.candle.body, (0, 70), (4, 65)).total
  drip_before = set_in(studio.candle.body, (64, 67), (4, 59)).total
  expect set_in(studio.candle.body, (0, 67), (0, 3)).total == 0
  run(edit studio, 20, spooning)
  drip = set_in(studio.candle.body, (0, 70), (4, 65)).total - before
  puddle = set_in(studio.candle.body, (0, 67), (0, 3)).total
  expect set_in(studio.candle.body, (64, 67), (4, 59)).total > drip_before + 3 * full
  expect puddle > 3 * full and drip + puddle == 20 * full
}

test "wherever a spoon is let go, and whatever is done next, it tips out at 36 mm² a second" {
  set_time_limit(240s)
  filled = with_spoonful()
  for at in [vec2(90.5, 86), vec2(90, 40), vec2(-30, 50), vec2(300, 400), vec2(90, -10)] {
    for tool in [Tool.spoon, Tool.ladle, Tool.blow] {
      var studio = copy filled
      studio.tick(spooning, at)
      for step in 1..=steps_per_second {
        studio.tick(Settings { tool }, if tool == :spoon { none } else { at })
        expect in_spoon(studio).total == max(20 * full - step * 6000, 0)
      }
    }
  }
}

test "a spoon's wax comes out just as the ladle's does" {
  var spooned = Studio(Mold(:pillar, :sunset, :thick))
  spooned.tick(Settings { tool: :ladle }, vec2(20.5, 60.5))
  ladled = spooned.candle.body.warmth[grid.cell(20, 59)]
  spooned.tick(spooning, vec2(20.5, 60.5))
  spooned.tick(spooning, vec2(150.5, 60.5))
  spooned.tick(spooning, none)
  expect spooned.candle.body.wax.places[grid.cell(150, 59)].liquid.of(:jade) == 6000
  expect spooned.candle.body.warmth[grid.cell(150, 59)] == ladled and ladled > 1.6
}

test "a spoon stops tipping in a pause, and keeps what it has left if it's held again" {
  set_time_limit(240s)
  var studio = with_spoonful()
  studio.tick(spooning, vec2(20, 30))
  studio.tick(Settings { ..spooning, speed: 10 }, none)
  run(edit studio, 1, Settings { ..spooning, speed: 0 })
  run(edit studio, 1, spooning, vec2(160, 30))
  expect in_spoon(studio).total == 14 * full
  run(edit studio, 10, spooning)
  expect set_in(studio.candle.body, (0, 50), (0, 3)).total == 6 * full
  expect set_in(studio.candle.body, (130, 180), (0, 3)).total == 14 * full
}

test "the wax in a spoon is Liquid in the table, and Left in the report" {
  var studio = Studio(lone_wick(:thick))
  run_ticks(edit studio, 20, Settings { tool: :ladle }, vec2(20.5, 10.5))
  expect studio.trial.report(studio.candle).shares == Shares { burned: 0, spilled: 100, left: 0 }
  run(edit studio, 10, spooning, vec2(20.5, 0.5))
  held = in_spoon(studio).total
  expect held > 6 * full and all_liquid(studio.candle.body) == held
  expect tally.accounts(studio.candle.body.wax).map(row => (row.liquid, row.poured))
    == [((held + full / 2) / full, 12)]
  shares = studio.trial.report(studio.candle).shares else panic("no shares")
  expect (shares.left - held * 100 / (12 * full)).abs() <= 1
}

test "a spoonful that's put straight back in the pool doesn't drown the flame" {
  set_time_limit(240s)
  var studio = pillar_at(50, each(Thickness.all))
  wick = studio.candle.wicks[0]
  run(edit studio, 1, spooning, wick.point_at(wick.level - 1))
  expect in_spoon(studio).total > 10 * full and studio.candle.wicks[0].state == :burning
  run(edit studio, 5, spooning)
  expect in_spoon(studio).total == 0 and studio.candle.wicks[0].state == :burning
}

// A minute after it has gone out.
fn cooled(mold: Mold, breeze: F32) -> Studio {
  var studio = Studio.pouring(mold)
  _ = burn_out(edit studio, Settings { breeze })
  run(edit studio, 60, Settings { breeze })
  studio
}

test "a pillar that burns out in a draft leaves drips downwind, and no wax in the air" {
  set_time_limit(900s)
  studio = cooled(Mold(:pillar, :sunset, :medium), each(1, 0.2))
  expect wax_in_air(studio.candle.body) == []
  expect set_in(studio.candle.body, (113, 180), (10, 149)).total > 30 * full
  rows = tally.accounts(studio.candle.body.wax)
  expect rows.map(row => row.solid + row.liquid + row.burned) == [495, 945, 945, 990, 945]
}

test "all the solid wax that a narrow candle leaves is in its stub or on the tray" {
  set_time_limit(480s)
  var mold = lone_wick(:thick)
  for y in 0..=100 { mold.reshape(vec2(90.5, F32(y)), 6, true) }
  studio = cooled(mold, 0)
  expect wax_in_air(studio.candle.body) == []
  low = set_in(studio.candle.body, (0, 180), (0, 11))
  for row in tally.accounts(studio.candle.body.wax) {
    dye = Dye.from_name(row.color) else panic("not a dye")
    expect (row.solid * full - low.of(dye)).abs() < full
  }
}

test "a flame that runs down the outside of a candle isn't reported as a deep tunnel" {
  set_time_limit(900s)
  (shape, column) = each((Shape.pillar, 68), (Shape.hourglass, 115))
  thickness = each(Thickness.all)
  var mold = Mold(shape, :sunset, thickness)
  for touched in [grid.middle, column] { mold.toggle_wick(touched, thickness) }
  var studio = Studio.pouring(mold)
  report = burn_out(edit studio).report
  expect report.burn_steps > 20 * steps_per_second and report.deepest_tunnel < 20
}
