import shading { vec2 }
import ./helpers { add_block, add_liquid }
import ./wax { full }

test "a spoon takes the liquid within 5 mm of the hand, in its colors, and no other" {
  var body = Body()
  for column in [44, 45, 56] { add_liquid(edit body, (column, column), (20, 20), :plum, 2) }
  for row in [14, 15, 25, 26] { add_liquid(edit body, (50, 50), (row, row), :ocean, 2) }
  add_liquid(edit body, (54, 54), (24, 24), :jade, 2)
  for _ in 0..20 { dip(edit body, vec2(50.5, 20.5), 6000) }
  held = body.wax.places[spoon_bowl].liquid
  expect (held.of(:plum), held.of(:ocean), held.total) == (full, 2 * full, 3 * full)
}

test "a spoon takes the nearest liquid first" {
  var body = Body()
  add_liquid(edit body, (46, 54), (16, 24), :plum, 2)
  dip(edit body, vec2(50.5, 20.5), 6000)
  expect body.wax.liquid(grid.cell(50, 20)) == 4000 and body.wax.liquid(spoon_bowl) == 6000
}

test "a spoon leaves solid wax, even in a cell that's half melted, and leaves what's in a wick" {
  var body = Body()
  add_block(edit body, (45, 55), (0, 10), :honey)
  _ = body.wax.melt(grid.cell(50, 10), full / 2)
  _ = body.wax.pour(grid.cell_count, :jade, full)
  for _ in 0..5 { dip(edit body, vec2(50.5, 10.5), 6000) }
  expect body.wax.amount(spoon_bowl) == full / 2 and body.wax.solid(grid.cell(50, 10)) == full / 2
  expect body.wax.liquid(grid.cell_count) == full
}

test "a spoon's wax comes out at the spout, as warm as it's told, or else at the nearest room" {
  (spout, outlet) = each(((20, 30), (20, 30)), ((50, 37), (50, 40)), ((42, 20), (39, 20)))
  var body = Body()
  add_block(edit body, (40, 60), (0, 39))
  _ = body.wax.pour(spoon_bowl, :plum, full)
  tip(edit body, grid.cell(spout.0, spout.1), 6000, 1.7)
  at = grid.cell(outlet.0, outlet.1)
  expect body.wax.places[at].liquid.of(:plum) == 6000 and body.warmth[at] == 1.7
  expect body.wax.liquid(spoon_bowl) == 4000
}

test "a spoon finds the last room in the far corner, and keeps what there's no room for" {
  var body = Body()
  add_block(edit body, (0, grid.width - 1), (0, grid.height - 2))
  add_block(edit body, (0, grid.width - 2), (grid.height - 1, grid.height - 1))
  _ = body.wax.pour(spoon_bowl, :plum, 3 * full)
  for _ in 0..3 { tip(edit body, 0, 6000, 1.7) }
  expect body.wax.liquid(grid.cell_count - 1) == full and body.wax.liquid(spoon_bowl) == 2 * full
}
