import random
import ./heat
import ./helpers { add_block, add_liquid, all_liquid, parted_at }

fn run(edit body: Body, steps: Int, draft: Draft = Draft.even(0), cools: Bool = false) {
  var rng = random.new(1)
  for _ in 0..steps {
    cells = body.lively_cells()
    if cools { heat.step(edit body, cells, draft) }
    step(edit body, cells, draft, edit rng)
  }
}

fn cup() -> Body {
  var body = Body()
  add_block(edit body, (10, 10), (0, 12))
  add_block(edit body, (31, 31), (0, 12))
  body
}

test "a column of liquid levels out in a cup, and stays inside it" {
  var body = cup()
  add_liquid(edit body, (11, 15), (0, 9), :honey, 2)
  run(edit body, 600)
  for column in 11..=30 {
    expect body.wax.liquid(grid.cell(column, 1)) == full
    expect (body.wax.liquid(grid.cell(column, 2)) - full / 2).abs() < full / 100
  }
}

test "two colors in a pool mix" {
  var body = cup()
  add_liquid(edit body, (11, 20), (0, 1), :honey, 2)
  add_liquid(edit body, (21, 30), (0, 1), :ocean, 2)
  run(edit body, 1500)
  expect body.wax.places[grid.cell(11, 0)].liquid.of(:ocean) > full / 3
}

test "a drop falls straight in still air, and downwind in a draft" {
  draft: F32 = each(-1, 0, 1)
  var body = Body()
  body.pour(grid.cell(90, 80), :honey, bead, 2)
  run(edit body, 100, Draft.even(draft))
  landed = body.wax.places.find_where(held => held.liquid.total == bead) else panic("no drop")
  expect grid.row_of(landed) == 0
  expect F32(((landed - 90) / 10).clamp(-1, 1)) == draft
}

test "each drop is carried by the draft where it is" {
  var body = Body()
  for column in [80, 100] { body.pour(grid.cell(column, 80), :honey, bead, 2) }
  run(edit body, 100, parted_at(90))
  landed = body.lively_cells().filter(at => body.wax.liquid(at) == bead)
  expect landed.size == 2 and landed[0] < 70 and 110 < landed[1] < grid.width
}

test "a small spill runs down a cold wall, and freezes before it reaches the tray" {
  var body = Body()
  add_block(edit body, (10, 20), (0, 100))
  add_liquid(edit body, (21, 21), (96, 98), :scarlet, 1.3)
  run(edit body, 900, cools: true)
  lowest = body.wax.places.find_where(held => held.solid.of(:scarlet) > 0) else panic("no drip")
  expect all_liquid(body) == 0 and 10 < grid.row_of(lowest) < 85
}

test "a bead under an overhang, on either side, creeps back to the wall before it runs down" {
  (wall, ledge, end, face) = each(((10, 20), (21, 30), 31, 21), ((30, 40), (20, 29), 19, 29))
  var body = Body()
  add_block(edit body, wall, (0, 30))
  add_block(edit body, ledge, (30, 30))
  body.pour(grid.cell(end, 30), :jade, full / 2, 1.3)
  run(edit body, 200)
  expect body.wax.liquid(grid.cell(face, 25)) == trail
}
