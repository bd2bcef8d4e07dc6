import shading { vec2 }
import ./helpers { air_along, air_crossed, row_under, set_in }
import ./shapes { Shape }
import ./thickness { Thickness }

// The pillar's wax fills these columns, and 96 rows.
const left_wall = 68
const right_wall = 112

fn run(edit candle: Candle, seconds: Int, influence: Influence = Influence {}) {
  for _ in 0..seconds * steps_per_second { candle.step(influence) }
}

// Runs a candle, and expects at every step that no flame leaves its pool, lives deep in it or
// outgrows its wick.
fn watch(edit candle: Candle, seconds: Int, influence: Influence = Influence {}) {
  for _ in 0..seconds * steps_per_second {
    buried = candle.wicks.map(wick => is_buried(wick, candle))
    before = candle.wicks.map(wick => (wick, air_along(wick, candle.body)))
    candle.step(influence)
    for k, wick in candle.wicks {
      expect air_crossed(before[k].1, before[k].0, wick) <= 2
      expect not (buried[k] and wick.state == :burning) and wick.fuel <= wick.thickness.thirst
    }
  }
}

// Whether the cells are full from a wick's tip down to its flame's pool, if it has a flame, and on
// for 3 mm or to solid wax.
fn is_buried(wick: Wick, candle: Candle) -> Bool {
  at = grid.cell_at(wick.point_at(wick.tip)) else panic("the tip is off the grid")
  to_pool = if wick.state == :burning { grid.row_of(at) - row_under(wick.level) } else { 0 }
  for depth in 0..=to_pool + 3 {
    under = grid.Cell.of(at - depth * grid.width) else break
    if candle.body.wax.room(under) > 0 { return false }
    if depth > to_pool and candle.body.is_firm(under) { break }
  }

  true
}

fn lit(shape: Shape, thickness: Thickness) -> Candle { lit_from(Mold(shape, :sunset, thickness)) }

fn lit_from(mold: Mold, seed: Int = 1) -> Candle {
  var candle = Candle(mold, seed)
  for k in 0..candle.wicks.size {
    run(edit candle, 2, Influence { match_at: candle.wicks[k].point_at(candle.wicks[k].tip) })
  }

  candle
}

// A lit pillar with a thin wick, from which all that's above 60 mm in these columns was carved.
fn lit_in_notch(first: Int, last: Int) -> Candle {
  var mold = Mold(:pillar, :sunset, :thin)
  for row in 60..96 {
    for column in first..=last {
      mold.reshape(grid.center_of(grid.cell(column, row)), 0.5, false)
    }
  }

  lit_from(mold)
}

// A pillar with a straight stroke of the 6 mm brush carved out of it.
fn carved_pillar(thickness: Thickness, from: Vec2, to: Vec2) -> Mold {
  var mold = Mold(:pillar, :sunset, thickness)
  for k in 0..=100 { mold.reshape(from.mix(to, F32(k) / 100), 6, false) }
  mold
}

// How many whole cells' worth of wax have set to the pillar's left and right, clear of the tray.
fn drips(candle: Candle) -> (Int, Int) {
  left = set_in(candle.body, (0, left_wall - 1), (10, 149))
  right = set_in(candle.body, (right_wall + 1, 180), (10, 149))
  (left.total / full, right.total / full)
}

// Burning down, spills and drips.

test "a candle burns right down to the tray, and starves there" {
  set_time_limit(480s)
  var candle = lit(:taper, :thick)
  while candle.wicks[0].state == :burning { run(edit candle, 1) }
  expect candle.wicks[0].state == :starved and candle.wicks[0].level < 2
}

test "a hungry flame that bores down a narrow top isn't shut in by the wax that runs in after it" {
  set_time_limit(480s)
  shape = each(Shape.spruce, Shape.taper)
  draft: F32 = each(0, 0.2, -0.5)
  var candle = lit_from(Mold(shape, :sunset, :thick), seed: each(1, 2, 3))
  watch(edit candle, 60, Influence { draft: Draft.even(draft) })
  expect candle.wicks[0].state == :burning
}

test "a thick wick breaches the wall, and the spill freezes on its way down" {
  set_time_limit(480s)
  var candle = lit(:pillar, :thick)
  run(edit candle, 100)
  expect drips(candle).0 + drips(candle).1 > 30
}

test "a draft builds drips on the side that it blows toward" {
  set_time_limit(480s)
  draft: F32 = each(-0.6, 0.6)
  var candle = lit(:pillar, :medium)
  run(edit candle, 80, Influence { draft: Draft.even(draft) })
  (left, right) = drips(candle)
  expect if draft < 0 { left > 30 and right == 0 } else { right > 30 and left == 0 }
}

test "a curtain of drips has the colors of two layers set together in its cells" {
  set_time_limit(480s)
  var candle = lit(:pillar, :thick)
  run(edit candle, 80, Influence { draft: Draft.even(0.6) })
  curtain = grid.cells_within(vec2(133, 50), 30).filter(at => grid.column_of(at) > right_wall)
  solids = curtain.map(at => candle.body.wax.places[at].solid)
  expect solids.count(solid => min(solid.of(:honey), solid.of(:scarlet)) > 2000) > 10
}

// Tunnels, and the tip that they char.

test "a thin wick digs a tunnel, and spills nothing" {
  set_time_limit(480s)
  var candle = lit(:pillar, :thin)
  run(edit candle, 150)
  expect candle.wicks[0].level < 82 and drips(candle) == (0, 0)
  expect set_in(candle.body, (left_wall, left_wall + 4), (0, 149)).total / full == 5 * 96
}

test "a thin wick drowns once its tunnel is deep" {
  set_time_limit(480s)
  var candle = lit(:pillar, :thin)
  run(edit candle, 290)
  expect candle.wicks[0].state == :burning
  run(edit candle, 10)
  expect candle.wicks[0].state == :drowned
}

test "a single tall wall, on either side, doesn't char a wick's tip" {
  set_time_limit(480s)
  (first, last) = each((80, right_wall), (left_wall, 100))
  var candle = lit_in_notch(first, last)
  run(edit candle, 60)
  wick = candle.wicks[0]
  expect wick.state == :burning and 4.5 < wick.tip - wick.level < 5.5
}

test "two tall walls char a wick's tip until it drowns, and its flame dwindles first" {
  set_time_limit(480s)
  var candle = lit_in_notch(80, 100)
  var heights = List<F32>()
  while candle.wicks[0].state == :burning and candle.steps < 40 * steps_per_second {
    heights.push(flame_on(candle.wicks[0], Draft.even(0)).height)
    candle.step(Influence {})
  }

  expect candle.wicks[0].state == :drowned and heights[0] > 12
  expect heights[heights.size - 2 * steps_per_second..].all(height => height < 10)
}

test "an arch over a shallow dip doesn't char the wick that has burned through it" {
  set_time_limit(480s)
  var mold = Mold(:pillar, :sunset, :thin)
  for y in 36..100 by 4 {
    for x in 66..=114 { mold.reshape(vec2(F32(x), F32(y)), 6, false) }
  }

  for y in 0..=50 {
    for x in [F32(50), 130] { mold.reshape(vec2(x, F32(y)), 6, true) }
  }

  for x in 50..=130 { mold.reshape(vec2(F32(x), 50), 6, true) }
  var candle = lit_from(mold)
  run(edit candle, 180)
  expect candle.wicks[0].state == :burning and candle.wicks[0].level < 30
}

// The match and the ladle.

test "a match lights only the wick whose tip is within 9 mm of it" {
  (offset, catches) = each((8.5, true), (-8.5, true), (9.5, false), (-9.5, false))
  var candle = Candle(Mold(:trio, :sunset, :medium), 1)

  // The middle wick stands 8 mm clear of wax that's 78 mm tall.
  run(edit candle, 3, Influence { match_at: Vec2 { x: 90.5 + F32(offset), y: 86 } })
  expect candle.wicks.map(wick => wick.state == :burning) == [false, catches, false]
}

test "a ladle pours into the cell at its spout, and not off the tray or inside the wax" {
  var candle = Candle(Mold(:pillar, :sunset, :medium), 1)
  for (x, y) in [(-1, 50), (181, 50), (30, 150), (90, 50)] {
    candle.step(Influence { ladle: (Vec2 { x: F32(x), y: F32(y) }, :jade) })
  }

  expect candle.body.wax.poured.of(:jade) == 0
  candle.step(Influence { ladle: (Vec2 { x: 30.5, y: 50.5 }, :jade) })
  expect candle.body.wax.places[grid.cell(30, 49)].liquid.of(:jade) == 6000
}

test "wax from a ladle is counted as poured, and can drown a wick" {
  set_time_limit(480s)
  var candle = lit(:pillar, :thin)
  run(edit candle, 100)
  run(edit candle, 8, Influence { ladle: (Vec2 { x: 86, y: 120 }, :jade) })
  expect candle.body.wax.poured.of(:jade) == 8 * steps_per_second * ladleful
  expect candle.wicks[0].state == :drowned
}

// Holes and cuts in a flame's path.

test "a flame burns through the roof of a hole in its path, and goes on from the floor" {
  set_time_limit(480s)
  thickness = each(Thickness.all)

  // The hole runs from 78 mm up to 90.
  var candle = lit_from(carved_pillar(thickness, vec2(90.5, 84), vec2(90.5, 84)))
  expect candle.wicks[0].level > 94
  watch(edit candle, 65)
  expect candle.wicks[0].state == :burning and 75 < candle.wicks[0].level < 85
  expect set_in(candle.body, (88, 92), (86, 149)).total < full
}

test "a top that's cut right off falls down the wick, which is lit and burns back to it" {
  set_time_limit(480s)
  thickness = each(Thickness.all)

  // The cut takes out 12 mm.
  var candle = lit_from(carved_pillar(thickness, vec2(60, 75), vec2(120, 75)))
  expect candle.wicks[0].state == :burning and 82 < candle.wicks[0].level <= 84
  expect set_in(candle.body, (0, 180), (84, 149)).total < full
  watch(edit candle, 30)
  wick = candle.wicks[0]
  expect wick.state == :burning and wick.tip - wick.level < 1.2 * thickness.length
}

test "a flame goes on below a cut in the side, and a thick wick's pool drains out there first" {
  set_time_limit(480s)
  thickness = each(Thickness.medium, Thickness.thick)
  var candle = lit_from(carved_pillar(thickness, vec2(90, 84), vec2(120, 84)))
  watch(edit candle, 45)
  (left, right) = drips(candle)
  watch(edit candle, 15)
  expect candle.wicks[0].state == :burning and candle.wicks[0].level < 80

  // A stray drop from the cut's roof may get out, even where the pool doesn't.
  expect if thickness == :thick {
    right > 30 and right > 10 * left
  } else {
    left == 0 and right <= 2
  }
}

test "a wick whose wax was carved away stands on the tray, and drowns in what its walls shed" {
  set_time_limit(480s)
  mold = carved_pillar(:thick, vec2(90.5, 0), vec2(90.5, 100))
  expect Candle(mold, 1).wicks[0].tip == Thickness.thick.length
  var candle = lit_from(mold)
  expect candle.wicks[0].state == :burning
  watch(edit candle, 10)
  expect candle.wicks[0].state == :drowned
}

// Any mold, and any use of the tools.

type Dab =
  | carve(grid.Column, grid.Row)
  | build(grid.Column, grid.Row)
  | wick(grid.Column, Thickness)

type Deed =
  | wait
  | blow(is_to_left: Bool)
  | strike(grid.Column, grid.Row)
  | ladle(grid.Column, Dye)
  | dip_in_pool
  | tip(grid.Column, grid.Row)

type Deeds = List<Deed> where it.size <= 8

test "whatever is made and done, wax is never liquid and cold, and its warmth never runs away" (
  shape: Shape,
  dabs: List<Dab>,
  deeds: Deeds,
) {
  set_time_limit(480s)
  var mold = Mold(shape, :carnival, :thick)
  for dab in dabs {
    match dab {
      :carve(column, row) => mold.reshape(vec2(F32(column), F32(row)), 12, false)
      :build(column, row) => mold.reshape(vec2(F32(column), F32(row)), 12, true)
      :wick(column, thickness) => mold.toggle_wick(column, thickness)
    }
  }

  var candle = lit_from(mold)
  for deed in deeds {
    watch(edit candle, 1, match deed {
      :wait => Influence {}
      :blow(is_to_left) => Influence { draft: Draft.even(if is_to_left { -1 } else { 1 }) }
      :strike(column, row) => Influence { match_at: vec2(F32(column), F32(row)) }
      :ladle(column, dye) => Influence { ladle: (vec2(F32(column), 135), dye) }
      :dip_in_pool => Influence {
        spoon: candle.wicks.first().map(wick => Spoon.held(wick.point_at(wick.level))),
      }
      :tip(column, row) => Influence { spoon: :tipped(grid.cell(column, row)) }
    })

    // A cold cell is left alone, so liquid in one would never flow or set.
    for at, warmth in candle.body.warmth {
      expect 0 <= warmth < 10 and (warmth > 0 or candle.body.wax.liquid(at) == 0)
    }
  }
}
