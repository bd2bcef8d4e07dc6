import ./shapes { Shape }
import ./thickness { Thickness }

// The pillar's wax fills these columns, and 96 rows.
const left_wall = 68
const right_wall = 112

fn run(edit candle: Candle, seconds: Int, influence: Influence = Influence {}) {
  for _ in 0..seconds * steps_per_second { candle.step(influence) }
}

fn lit(shape: Shape, thickness: Thickness) -> Candle {
  var candle = Candle(Mold(shape, :sunset, thickness), 1)
  run(edit candle, 2, Influence { match_at: candle.wicks[0].point_at(candle.wicks[0].tip) })
  candle
}

// How many cells' worth of solid wax are in these columns, from a row up.
fn solid_in(candle: Candle, first: Int, last: Int, from_row: Int = 0) -> Int {
  var specks = 0
  for row in from_row..grid.height {
    for column in first..=last { specks += candle.body.wax.solid(grid.cell(column, row)) }
  }

  specks / 10_000
}

fn drips(candle: Candle) -> (Int, Int) {
  (solid_in(candle, 0, left_wall - 1, 10), solid_in(candle, right_wall + 1, grid.width - 1, 10))
}

test "a thin wick digs a tunnel, and spills nothing" {
  set_time_limit(480s)
  var candle = lit(:pillar, :thin)
  run(edit candle, 150)
  expect candle.wicks[0].level < 82 and drips(candle) == (0, 0)
  expect solid_in(candle, left_wall, left_wall + 4) == 5 * 96
}

test "a thick wick breaches the wall, and the spill freezes on its way down" {
  set_time_limit(480s)
  var candle = lit(:pillar, :thick)
  run(edit candle, 100)
  expect drips(candle).0 + drips(candle).1 > 30
}

test "a draft builds drips on the side that it blows toward" {
  set_time_limit(480s)
  draft: F32 = each(-0.6, 0.6)
  var candle = lit(:pillar, :medium)
  run(edit candle, 80, Influence { draft })
  (left, right) = drips(candle)
  expect if draft < 0 { left > 30 and right == 0 } else { right > 30 and left == 0 }
}

test "a thin wick drowns once its tunnel is deep" {
  set_time_limit(480s)
  var candle = lit(:pillar, :thin)
  run(edit candle, 340)
  expect candle.wicks[0].state == :drowned
}

test "wax from a ladle is counted as poured, and can drown a wick" {
  set_time_limit(480s)
  var candle = lit(:pillar, :thin)
  run(edit candle, 100)
  run(edit candle, 8, Influence { ladle: (Vec2 { x: 86, y: 120 }, :jade) })
  expect candle.body.wax.poured.of(:jade) == 8 * steps_per_second * ladleful
  expect candle.wicks[0].state == :drowned
}

test "a candle burns right down to the tray, and starves there" {
  set_time_limit(480s)
  var candle = lit(:taper, :thick)
  while candle.wicks[0].state == :burning { run(edit candle, 1) }
  expect candle.wicks[0].state == :starved and candle.wicks[0].level < 2
}

test "a match lights only the wick whose tip is within 9 mm of it" {
  (offset, catches) = each((8.5, true), (-8.5, true), (9.5, false), (-9.5, false))
  var candle = Candle(Mold(:trio, :sunset, :medium), 1)

  // The middle wick stands 8 mm clear of wax that's 78 mm tall.
  run(edit candle, 3, Influence { match_at: Vec2 { x: 90.5 + F32(offset), y: 86 } })
  expect candle.wicks.map(wick => wick.state == :burning) == [false, catches, false]
}

test "a ladle pours into the cell at its spout, and not off the tray or inside the wax" {
  var candle = Candle(Mold(:pillar, :sunset, :medium), 1)
  for (x, y) in [(-1, 50), (181, 50), (30, 150), (90, 50)] {
    candle.step(Influence { ladle: (Vec2 { x: F32(x), y: F32(y) }, :jade) })
  }

  expect candle.body.wax.poured.of(:jade) == 0
  candle.step(Influence { ladle: (Vec2 { x: 30.5, y: 50.5 }, :jade) })
  expect candle.body.wax.places[grid.cell(30, 49)].liquid.of(:jade) == 6000
}
