// The slider's draft, and the hand that blows.
import shading { vec2 }
import test_tabs { wait }
import ../rules/candle { flame_on }
import ../rules/grid
import ../rules/helpers { empty_mold, set_in }
import ../rules/mold { Mold }
import ../studio { Settings, Studio }
import ./page_helpers { hold, let_burn, open_studio, seen_at }
import ./studio_helpers { Breeze, run }

// A pillar 24 mm wide, with one wick, that's been poured and lit.
fn lit_at(column: grid.Column) -> Studio {
  var mold = empty_mold()
  for row in 0..12 { mold.reshape(vec2(F32(column), F32(row)), 12, true) }
  mold.toggle_wick(column, :thick)
  var studio = Studio.pouring(mold)
  run(edit studio, 2)
  studio
}

fn thick_trio() -> Studio {
  var mold = Mold(:trio, :sunset, :thick)
  mold.set_thickness(:thick)
  Studio.pouring(mold)
}

test "a draft gusts well above and below its setting, and averages out near it" {
  var studio = Studio(Mold(:pillar, :sunset, :thick)), drafts = List<F32>()
  for _ in 0..60 {
    run(edit studio, 1, Settings { breeze: 0.5 })
    drafts.push(studio.influence.draft.across(grid.middle))
  }

  expect drafts.all(draft => 0.3 < draft < 0.65) and 0.47 < drafts.sum() / 60 < 0.53
  expect drafts.any(draft => draft < 0.42) and drafts.any(draft => draft > 0.58)
}

test "blowing from the left of a candle that stands far to the right leans it to the right" {
  var studio = lit_at(160)
  run(edit studio, 1, Settings { tool: :blow }, vec2(120, 30))
  expect studio.flames()[0].lean > 0.5
}

test "a paused flame still leans away from the hand that blows" {
  var studio = lit_at(160)
  run(edit studio, 1, Settings { tool: :blow, speed: 0 }, vec2(120, 30))
  expect studio.flames()[0].lean > 0.5
}

type Reach = Int where 12 <= it <= 200

test "a flame leans away from the hand that blows, wherever its candle stands" (
  column: grid.Column,
  reach: Reach,
  is_from_left: Bool,
) {
  set_time_limit(480s)
  var studio = lit_at(column)
  away: F32 = if is_from_left { 1 } else { -1 }
  run(edit studio, 1, Settings { tool: :blow }, vec2(F32(column) - away * F32(reach), 30))
  expect studio.flames()[0].lean * away > 0.3
}

// With several wicks.

test "each of three flames leans away from the hand, unless a strong draft wins" {
  (x, breeze, sides) =
    each((F32(62), F32(0), [-1, 1, 1]), (F32(10), F32(0), [1, 1, 1]), (F32(62), F32(1), [1, 1, 1]))
  var studio = thick_trio()
  run(edit studio, 8)
  run(edit studio, 1, Settings { tool: :blow, breeze }, vec2(x, 88))
  expect studio.flames().size == 3
  for k, flame in studio.flames() { expect flame.lean * F32(sides[k]) > 0.3 }
}

test "a hand between two candles makes each spill on its far side" {
  set_time_limit(240s)
  var studio = thick_trio()
  run(edit studio, 30, Settings { tool: :blow }, vec2(62, 88))

  // A thick wick spills a little on both sides, whatever the draft.
  for (far, near) in [((0, 18), (54, 62)), ((108, 117), (63, 72))] {
    expect set_in(studio.candle.body, far, (0, 149)).total
      > 5 * set_in(studio.candle.body, near, (0, 149)).total
  }
}

type Columns = List<grid.Column> where 1 <= it.size <= 3
type HandPlace = Int where -40 <= it <= 220

test "wherever the wicks stand, a breath leans each flame farther from the hand than it was" (
  columns: Columns,
  x: HandPlace,
  tenths: Breeze,
  is_paused: Bool,
) {
  set_time_limit(480s)
  var mold = empty_mold()
  for column in columns {
    mold.reshape(vec2(F32(column), 0), 10, true)
    mold.toggle_wick(column, :thin)
  }

  (breeze, speed) = (F32(tenths) / 10, if is_paused { 0 } else { 1 })
  var blown = Studio.pouring(mold)
  run(edit blown, 2 * mold.wicks.size, Settings { breeze })
  var calm = copy blown
  run(edit blown, 1, Settings { tool: :blow, breeze, speed }, vec2(F32(x), 20))
  run(edit calm, 1, Settings { breeze, speed })
  for k, wick in blown.candle.wicks.filter(wick => wick.state == :burning) {
    (flame, unblown) = (blown.flames()[k], flame_on(wick, calm.influence.draft))
    farther = (flame.lean - unblown.lean) * (flame.root.x - F32(x))

    // A draft's gusts can already be as strong as any.
    expect farther > 0 or (farther == 0 and tenths.abs() > 7)
  }
}

// In the page.

test "blowing from the right leans the flame to the left, and the slider leans it back"
    with test_tabs {
  set_time_limit(480s)
  tab = open_studio()
  hold(tab, 160, 100)
  let_burn(tab, 2s)
  expect seen_at(tab, 78, 106).g > seen_at(tab, 103, 106).g + 40
  without_curtain = seen_at(tab, -4, 70)
  tab.pointer_up()
  tab.type("Draft", "90")
  let_burn(tab, 2s)
  expect tab.is_visible("Draft: 90% to the right")
  expect seen_at(tab, 103, 106).g > seen_at(tab, 78, 106).g + 40

  // The curtain has blown across the window too.
  expect seen_at(tab, -4, 70).r > without_curtain.r + 25
}

test "each of the Trio's flames is drawn leaning away from a hand that blows among them"
    with test_tabs {
  set_time_limit(480s)
  tab = open_studio()
  tab.set_gpu_drawing(false)
  tab.type("Draft", "0")
  for label in ["Design", "Trio", "Thick", "Pour and light"] { tab.click(label) }
  wait(8s)
  for (hand_x, sides) in [(F32(62), [F32(-1), 1, 1]), (F32(10), [F32(1), 1, 1])] {
    hold(tab, hand_x, 88)
    let_burn(tab, 2s)
    for k, x in [F32(36.5), 90.5, 144.5] {
      expect seen_at(tab, x + 12 * sides[k], 90).g > seen_at(tab, x - 12 * sides[k], 90).g + 40
    }

    tab.pointer_up()
  }
}
