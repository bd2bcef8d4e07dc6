// The first match, which lights a new candle by itself, and the person's match and ladle.
import shading { vec2 }
import test_tabs { css }
import ../rules/candle { steps_per_second }
import ../rules/grid
import ../rules/mold { Mold }
import ../rules/shapes { Shape }
import ../rules/thickness { Thickness }
import ../studio { Settings, Studio, Tool }
import ./page_helpers { hold, is_flame, is_green, let_burn, look, open_studio, seen_at }
import ./studio_helpers { Speed, poured, run }

// The matches.

test "every shape catches with every wick, and stays alight" {
  set_time_limit(240s)
  var studio = Studio.pouring(Mold(each(Shape.all), :sunset, each(Thickness.all)))
  run(edit studio, 30, Settings { breeze: 0.2 })
  expect studio.candle.wicks.all(wick => wick.state == :burning)
}

test "five wicks are lit in turn, and burn together beside the match" {
  set_time_limit(120s)
  var mold = Mold(:pillar, :sunset, :thick)
  for (column, thickness) in [(70, Thickness.thin), (80, :medium), (100, :thick), (110, :thin)] {
    mold.toggle_wick(column, thickness)
  }

  var studio = poured(mold)
  for lit in 1..=5 {
    run(edit studio, 2)
    expect studio.candle.wicks.map(wick => wick.state == :burning)
      == List.filled_by(5, k => k < lit)
  }

  for _ in 0..20 * steps_per_second {
    studio.tick(Settings { tool: :match }, vec2(95, 100))
    expect studio.flames().map(flame => flame.root.x) == [70.5, 80.5, 90.5, 100.5, 110.5, 95]
  }

  studio.tick(Settings { tool: :match }, none)
  expect studio.flames().size == 5
}

test "using the match while a candle is first being lit doesn't leave a wick out" {
  var studio = Studio.pouring(Mold(:trio, :sunset, :thick))
  run(edit studio, 6, Settings { tool: :match }, vec2(10, 140))
  run(edit studio, 7)
  expect studio.candle.wicks.all(wick => wick.state == :burning)
}

type Meddling = List<(Tool, Speed)> where it.size <= 4

test "the first match lights every wick, whatever is done beside the candle meanwhile" (
  meddling: Meddling,
) {
  set_time_limit(480s)
  var mold = Mold(:trio, :sunset, :thick)
  for column in [36, 90, 144] { mold.reshape(vec2(F32(column), 60), 50, false) }
  var studio = Studio.pouring(mold)
  for (tool, speed) in meddling { run(edit studio, 1, Settings { tool, speed }, vec2(2, 140)) }
  run(edit studio, 7)
  expect studio.candle.wicks.all(wick => wick.state != :unlit)
}

// The ladle.

test "a ladle that's held high above the tray still pours" {
  var studio = Studio(Mold(:pillar, :sunset, :thick))
  run(edit studio, 1, Settings { tool: :ladle, dye: :jade }, vec2(80.5, 160))
  expect studio.candle.body.wax.poured.of(:jade) > 0
}

type Overhead = Int where 100 <= it <= 400

test "from any height over the tray, a ladle is shown pouring into the column under the hand" (
  column: grid.Column,
  height: Overhead,
) {
  var studio = Studio(Mold(:pillar, :sunset, :thick))
  hand = vec2(F32(column) + 0.5, F32(height) + 0.5)
  studio.tick(Settings { tool: :ladle, dye: :jade }, hand)
  (spout, _) = studio.influence.ladle else panic("no ladle")
  drop = studio.candle.body.wax.places.find_where(held => held.liquid.of(:jade) > 0)
  expect drop is some(at) and grid.center_of(at) == spout - vec2(0, 1)
  expect spout.x == hand.x and (spout.y == hand.y or height >= grid.height)
}

// In the page.

test "the match has a flame, and the ladle's wax falls to the tray and joins the table"
    with test_tabs {
  set_time_limit(480s)
  tab = open_studio()
  tab.click("Match")
  hold(tab, 150, 60)
  look(tab)
  expect is_flame(seen_at(tab, 150.3, 64))
  expect seen_at(tab, 164, 66).r > seen_at(tab, 164, 72).r + 60
  tab.pointer_up()

  tab.click("Ladle")
  tab.type("Draft", "0")
  let_burn(tab, 2s)
  hold(tab, 150.5, 60)
  let_burn(tab, 3s)
  expect is_green(seen_at(tab, 150.5, 40)) and is_green(seen_at(tab, 153, 0.6))
  expect is_green(seen_at(tab, 152, 66.5)) and seen_at(tab, 157, 63).r > 120
  expect tab.count(css("tbody tr")) == 6
}
