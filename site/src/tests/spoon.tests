// Filling the spoon from a burning candle, carrying it, and tipping it out.
import shading { Rgb, vec2 }
import test_tabs { BrowserTab, becomes_true, css, wait }
import ../rules/blend { Blend }
import ../rules/candle { steps_per_second }
import ../rules/grid
import ../rules/helpers { all_liquid, lone_wick, set_in }
import ../rules/mold { Mold }
import ../rules/report { Shares }
import ../rules/thickness { Thickness }
import ../rules/wax { full, spoon_bowl }
import ../studio { Settings, Studio, Tool }
import ../tally
import ./page_helpers {
  aim_by_keys, burn_until, hold, let_burn, log_in, look, move_by_keys, move_to, open_design,
  open_studio, pour_again, put_finger, report_on, seen_at, slide_finger, table_column, use_tool,
}
import ./studio_helpers { poured, run, run_ticks }

// The ladle's dye is jade, which the Sunset colors don't have.
const spooning = Settings { tool: :spoon, dye: :jade }

fn pillar_at(seconds: Int, thickness: Thickness) -> Studio {
  var studio = poured(Mold(:pillar, :sunset, thickness))
  while studio.trial.burn_steps < seconds * steps_per_second { studio.tick(Settings {}, none) }
  studio
}

fn with_spoonful() -> Studio {
  var studio = pillar_at(60, :medium)
  run(edit studio, 5, spooning, vec2(90.5, 86))
  studio
}

fn in_spoon(studio: Studio) -> Blend { studio.candle.body.wax.places[spoon_bowl].liquid }

// A medium-wicked Pillar in still air, at 1:00 and 1×, with the spoon chosen.
fn take_spoon_to_pillar(tab: BrowserTab) {
  tab.type("Draft", "0")
  for label in ["Design", "Medium", "Pour and light", "8×", "Spoon"] { tab.click(label) }
  wait(300ms)
  expect becomes_true(1m, () => report_on(tab)[0] >= "0:55")
  tab.click("1×")
  burn_until(tab, "1:00")
}

fn is_orange(color: Rgb) -> Bool { color.r > 110 and color.r > 1.2 * color.g > 1.8 * color.b }

// Whether a spoonful of honey and scarlet lies on the tray, around this place.
fn has_puddle_at(tab: BrowserTab, x: F32) -> Bool {
  [x - 3, x + 3].all(near => is_orange(seen_at(tab, near, 0.3)))
}

// Filling it.

test "a spoon in the pool fills with its colors as fast as the ladle pours, and stops at 20 mm²" {
  set_time_limit(240s)
  var studio = pillar_at(60, :medium)
  expect studio.candle.wicks[0].level.to_fixed(1) == "87.7"
  run_ticks(edit studio, steps_per_second / 4, spooning, vec2(90.5, 86))
  expect in_spoon(studio).total == 9 * full
  run_ticks(edit studio, 3 * steps_per_second / 4, spooning, vec2(90.5, 86))
  spoonful = in_spoon(studio)
  expect spoonful.total == 20 * full
  run(edit studio, 4, spooning, vec2(90.5, 86))
  expect in_spoon(studio) == spoonful and studio.candle.wicks[0].state == :burning
  expect spoonful.of(:honey) > spoonful.of(:scarlet) > 0
  expect spoonful.of(:honey) + spoonful.of(:scarlet) == spoonful.total
}

test "a spoon fills by the candle's time, wherever it's carried into liquid" {
  set_time_limit(240s)
  var studio = pillar_at(60, :medium)
  run(edit studio, 1, spooning, vec2(20, 86))
  run(edit studio, 1, Settings { ..spooning, speed: 0 }, vec2(90.5, 86))
  expect in_spoon(studio).total == 0
  for x in [F32(85), 95] { studio.tick(Settings { ..spooning, speed: 5 }, vec2(x, 86)) }
  expect in_spoon(studio).total == 6 * full
}

test "a spoon in solid wax or in the flame changes nothing, but marks the trial as by hand" {
  set_time_limit(240s)
  var studio = pillar_at(60, :medium), untouched = copy studio
  for height in [F32(40), 110] {
    run(edit studio, 3, spooning, vec2(90.5, height))
    expect in_spoon(studio).total == 0
    run(edit studio, 1, spooning)
    run(edit untouched, 4)
    expect studio.candle.body == untouched.candle.body
    expect studio.candle.wicks == untouched.candle.wicks and studio.flames() == untouched.flames()
  }

  expect studio.trial.stopped(studio.candle)?.is_by_hand == true
}

test "a spoon that takes all of a small pool starves its flame" {
  set_time_limit(480s)
  var studio = pillar_at(287, :thin)
  expect studio.candle.wicks[0].level.round() == 70
  var heights = List<F32>()
  for _ in 0..3 * steps_per_second {
    heights.extend(studio.flames().map(flame => flame.height))
    studio.tick(spooning, vec2(90.5, 70))
  }

  expect tally.describe_wick(studio.candle.wicks[0]) == "Thin wick: starved of wax"
  expect heights[heights.size - 1] < 0.6 * heights[0]
  expect (in_spoon(studio).total - 13 * full).abs() <= 3 * full
}

test "the wax in a spoon is Liquid in the table, and Left in the report" {
  var studio = Studio(lone_wick(:thick))
  run_ticks(edit studio, 20, Settings { tool: :ladle }, vec2(20.5, 10.5))
  expect studio.trial.report(studio.candle).shares == Shares { burned: 0, spilled: 100, left: 0 }
  run(edit studio, 10, spooning, vec2(20.5, 0.5))
  held = in_spoon(studio).total
  expect held > 6 * full and all_liquid(studio.candle.body) == held
  expect tally.accounts(studio.candle.body.wax).map(row => (row.liquid, row.poured))
    == [((held + full / 2) / full, 12)]
  shares = studio.trial.report(studio.candle).shares else panic("no shares")
  expect (shares.left - held * 100 / (12 * full)).abs() <= 1
}

// Tipping it.

test "a spoonful stays liquid while it's carried, and sets on the tray under where it's let go" {
  set_time_limit(240s)
  var studio = with_spoonful()
  spoonful = in_spoon(studio)
  for y in 86..120 { studio.tick(spooning, vec2(90.5, F32(y))) }
  run(edit studio, 10, spooning, vec2(20, 30))
  expect in_spoon(studio) == spoonful and spoonful.total == 20 * full
  run(edit studio, 1, spooning)
  expect in_spoon(studio).total == 0 and studio.influence.spoon is none
  run(edit studio, 10, spooning)
  expect set_in(studio.candle.body, (0, 50), (0, 3)) == spoonful
}

test "a spoonful that's let go beside the wall leaves a drip on it, and the rest reaches the tray" {
  set_time_limit(240s)

  // This is over before the pool spills any wax of its own.
  var studio = pillar_at(20, :medium)
  run(edit studio, 5, spooning, vec2(90.5, 93))
  studio.tick(spooning, vec2(each(67.5, 66.5), 60))

  // The spoon's wax melts some of the wall near the spout, so that's counted in both figures.
  before = set_in(studio.candle.body, (0, 70), (4, 65)).total
  drip_before = set_in(studio.candle.body, (64, 67), (4, 59)).total
  expect set_in(studio.candle.body, (0, 67), (0, 3)).total == 0
  run(edit studio, 20, spooning)
  drip = set_in(studio.candle.body, (0, 70), (4, 65)).total - before
  puddle = set_in(studio.candle.body, (0, 67), (0, 3)).total
  expect set_in(studio.candle.body, (64, 67), (4, 59)).total > drip_before + 3 * full
  expect puddle > 3 * full and drip + puddle == 20 * full
}

test "wherever a spoon is let go, and whatever is done next, it tips out at 36 mm² a second" {
  set_time_limit(240s)
  filled = with_spoonful()
  for at in [vec2(90.5, 86), vec2(90, 40), vec2(-30, 50), vec2(300, 400), vec2(90, -10)] {
    for tool in [Tool.spoon, Tool.ladle, Tool.blow] {
      var studio = copy filled
      studio.tick(spooning, at)
      for step in 1..=steps_per_second {
        studio.tick(Settings { tool }, if tool == :spoon { none } else { at })
        expect in_spoon(studio).total == max(20 * full - step * 6000, 0)
      }
    }
  }
}

test "a spoon's wax comes out just as the ladle's does" {
  var spooned = Studio(Mold(:pillar, :sunset, :thick))
  spooned.tick(Settings { tool: :ladle }, vec2(20.5, 60.5))
  ladled = spooned.candle.body.warmth[grid.cell(20, 59)]
  spooned.tick(spooning, vec2(20.5, 60.5))
  spooned.tick(spooning, vec2(150.5, 60.5))
  spooned.tick(spooning, none)
  expect spooned.candle.body.wax.places[grid.cell(150, 59)].liquid.of(:jade) == 6000
  expect spooned.candle.body.warmth[grid.cell(150, 59)] == ladled and ladled > 1.6
}

test "a spoon stops tipping in a pause, and keeps what it has left if it's held again" {
  set_time_limit(240s)
  var studio = with_spoonful()
  studio.tick(spooning, vec2(20, 30))
  studio.tick(Settings { ..spooning, speed: 10 }, none)
  run(edit studio, 1, Settings { ..spooning, speed: 0 })
  run(edit studio, 1, spooning, vec2(160, 30))
  expect in_spoon(studio).total == 14 * full
  run(edit studio, 10, spooning)
  expect set_in(studio.candle.body, (0, 50), (0, 3)).total == 6 * full
  expect set_in(studio.candle.body, (130, 180), (0, 3)).total == 14 * full
}

test "a spoonful that's put straight back in the pool doesn't drown the flame" {
  set_time_limit(240s)
  var studio = pillar_at(50, each(Thickness.all))
  wick = studio.candle.wicks[0]
  run(edit studio, 1, spooning, wick.point_at(wick.level - 1))
  expect in_spoon(studio).total > 10 * full and studio.candle.wicks[0].state == :burning
  run(edit studio, 5, spooning)
  expect in_spoon(studio).total == 0 and studio.candle.wicks[0].state == :burning
}

// In the page.

test "the Spoon comes after the Ladle, with its hint and no dyes, and marks a trial as by hand"
    with test_tabs {
  set_time_limit(480s)
  tab = open_design()
  for label in ["Pour and light", "Spoon"] { tab.click(label) }
  expect tab.texts(css("[aria-label=Tool] button")) == ["Blow", "Match", "Ladle", "Spoon"]
  expect tab.is_visible("Hold it in liquid wax to fill it, and let go to tip it out.")
  expect tab.count(css(".swatch")) == 0
  burn_until(tab, "0:02")
  hold(tab, 90.5, 40)
  wait(1s)
  tab.pointer_up()
  pour_again(tab)
  expect log_in(tab).size == 1 and log_in(tab)[0].contains("by hand")
}

test "a spoonful is tipped where the pointer lets go, even at the end of a quick stroke"
    with test_tabs {
  set_time_limit(480s)
  tab = open_studio()
  tab.set_gpu_drawing(false)
  take_spoon_to_pillar(tab)
  hold(tab, 90.5, 86)
  wait(1s)
  move_to(tab, 160, 30)
  wait(1s)
  move_to(tab, 20, 30)
  tab.pointer_up()
  let_burn(tab, 11s)
  expect has_puddle_at(tab, 20) and not is_orange(seen_at(tab, 160, 0.3))
  expect table_column(tab, :poured) == [495, 945, 945, 990, 945]
}

test "the keyboard alone can fill the spoon, carry it and tip it out" with test_tabs {
  set_time_limit(480s)
  tab = open_studio()
  tab.set_gpu_drawing(false)
  take_spoon_to_pillar(tab)
  aim_by_keys(tab, 0, -14)
  tab.key_down("space")
  wait(5s)
  move_by_keys(tab, 0, 20)
  move_by_keys(tab, -70, -76)
  let_burn(tab, 10s)
  expect not is_orange(seen_at(tab, 20.5, 0.3))
  tab.set_gpu_drawing(false)
  tab.key_up("space")
  let_burn(tab, 11s)
  expect has_puddle_at(tab, 20.5)
}

test "a spoon that's let go in a pause tips there afterward, whatever is done with another tool"
    with test_tabs {
  set_time_limit(480s)
  tab = open_studio()
  tab.set_gpu_drawing(false)
  take_spoon_to_pillar(tab)
  put_finger(tab, 1, 90.5, 86)
  wait(1s)
  tab.press_in("Pause", "enter")
  wait(300ms)
  paused = tab.texts(css(".readout"))
  slide_finger(tab, 1, 160, 30)
  tab.finger_up(finger: 1)
  use_tool(tab, "Blow", 20, 30)
  wait(1s)
  expect tab.texts(css(".readout")) == paused
  tab.click("1×")
  let_burn(tab, 11s)
  expect has_puddle_at(tab, 160) and not is_orange(seen_at(tab, 20, 0.3))
}

test "the spoon is drawn at the hand, with as much wax as it has, in its mixed color"
    with test_tabs {
  set_time_limit(480s)
  tab = open_studio()
  tab.set_gpu_drawing(false)
  take_spoon_to_pillar(tab)

  // At the bottom of its bowl, and just under the brim.
  for (dip, shown) in [(0ms, [false, false]), (250ms, [true, false]), (1s, [true, true])] {
    hold(tab, 90.5, 86)
    wait(dip)
    move_to(tab, 150, 60)
    look(tab)
    expect [F32(58.5), 62].map(y => is_orange(seen_at(tab, 150, y))) == shown
    expect seen_at(tab, 169, 68.7).b > seen_at(tab, 169, 74).b + 60
    if dip < 1s { tab.pointer_up() }
    tab.set_gpu_drawing(false)
    wait(1s)
  }

  // It's redder than honey, and yellower than scarlet.
  look(tab)
  wax = seen_at(tab, 150, 60)
  expect 0.45 < wax.g / wax.r < 0.73

  // It leans to pour from where it was let go, and is put away once it's empty.
  tab.pointer_up()
  let_burn(tab, 200ms)
  expect is_orange(seen_at(tab, 150.2, 50)) and is_orange(seen_at(tab, 155.5, 58.5))
  let_burn(tab, 2s)
  expect not is_orange(seen_at(tab, 155.5, 58.5))
}
