import random
import ./helpers { add_block }

expect height_for(0) == 0 and height_for(1600) == 2 * height_for(400)

fn heated_slab(draft: F32, fuel: Size = 1500) -> Body {
  var body = Body(), rng = random.new(1)
  add_block(edit body, (40, 140), (0, 9))
  flame = Flame { root: vec2(90.5, 12), height: 24, lean: lean_in(draft) }
  for _ in 0..200 { flame.radiate(edit body, fuel, edit rng) }
  body
}

test "a flame heats the nearest wax most, and only its surface" {
  warmth = heated_slab(0).warmth
  expect warmth[grid.cell(90, 9)] > 2 * warmth[grid.cell(110, 9)] > 0
  expect warmth[grid.cell(90, 8)] == 0
}

test "a draft moves the heat downwind" {
  warmth = heated_slab(1).warmth
  expect warmth[grid.cell(102, 9)] > 2 * warmth[grid.cell(78, 9)]
}

test "twice the fuel throws twice the heat" {
  (little, much) = (heated_slab(0, fuel: 700).warmth.sum(), heated_slab(0, fuel: 1400).warmth.sum())
  expect little > 0 and (much / little - 2).abs() < 0.001
}

test "a flame that leans out past the end of the tray still heats its candle" {
  var body = Body(), rng = random.new(1)
  add_block(edit body, (150, 180), (0, 49))
  flame = Flame { root: vec2(176.5, 53), height: 30, lean: lean_in(1) }
  flame.radiate(edit body, 1500, edit rng)
  expect flame.heart().x > grid.width and body.warmth.sum() > 0
}

type Offset = Int where -20 <= it <= 20

// The warmth that a block 10 mm square gets, from a flame that's this far from its corner.
fn warmth_of_block(column: Int, row: Int, across: Offset, up: Offset) -> F64 {
  var body = Body(), rng = random.new(1)
  add_block(edit body, (column, column + 9), (row, row + 9))
  flame = Flame { root: vec2(F32(column + across), F32(row + up)) + 0.5, height: 10, lean: 0 }
  for _ in 0..20 { flame.radiate(edit body, 1000, edit rng) }
  body.warmth.sum()
}

test "wax gets the same heat from a flame in a corner of the grid as in its middle" (
  across: Offset,
  up: Offset,
) {
  in_middle = warmth_of_block(80, 70, across, up)
  for (column, row) in [(0, 0), (171, 0), (0, 140), (171, 140)] {
    expect (warmth_of_block(column, row, across, up) - in_middle).abs() < 0.1
  }

  expect in_middle > 1
}
