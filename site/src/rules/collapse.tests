import ./helpers { add_block, add_liquid }
import ./wax { full }

test "a loose piece falls whole, until it lands" {
  var body = Body(), landed = Body()
  add_block(edit body, (10, 12), (0, 4))
  add_block(edit body, (8, 20), (10, 12), :jade)
  for _ in 0..20 { step(edit body) }

  add_block(edit landed, (10, 12), (0, 4))
  add_block(edit landed, (8, 20), (5, 7), :jade)
  expect body.wax == landed.wax
}

test "an icicle hangs from an overhang" {
  var body = Body()
  add_block(edit body, (10, 12), (0, 20))
  add_block(edit body, (13, 20), (20, 20))
  add_block(edit body, (20, 20), (12, 19))
  before = body.wax
  step(edit body)
  expect body.wax == before
}

test "a piece that falls in a pool sinks, and lifts the liquid" {
  var body = Body()
  add_liquid(edit body, (10, 10), (0, 2), :honey, 2)
  add_block(edit body, (10, 10), (3, 3))
  for _ in 0..5 { step(edit body) }
  expect body.wax.solid(grid.cell(10, 0)) == full and body.wax.liquid(grid.cell(10, 3)) == full
  expect body.warmth[grid.cell(10, 3)] == 2
}
