import ./blend { Dye }
import ./helpers { add_block, add_liquid, joined_to_tray, wax_in_air }

test "a loose piece falls whole, until it lands" {
  var body = Body(), landed = Body()
  add_block(edit body, (10, 12), (0, 4))
  add_block(edit body, (8, 20), (10, 12), :jade)
  for _ in 0..20 { step(edit body) }

  add_block(edit landed, (10, 12), (0, 4))
  add_block(edit landed, (8, 20), (5, 7), :jade)
  expect body.wax == landed.wax
}

test "an icicle hangs from an overhang" {
  var body = Body()
  add_block(edit body, (10, 12), (0, 20))
  add_block(edit body, (13, 20), (20, 20))
  add_block(edit body, (20, 20), (12, 19))
  before = body.wax
  step(edit body)
  expect body.wax == before
}

test "a piece that falls in a pool sinks, and lifts the liquid" {
  var body = Body()
  add_liquid(edit body, (10, 10), (0, 2), :honey, 2)
  add_block(edit body, (10, 10), (3, 3))
  for _ in 0..5 { step(edit body) }
  expect body.wax.solid(grid.cell(10, 0)) == full and body.wax.liquid(grid.cell(10, 3)) == full
  expect body.warmth[grid.cell(10, 3)] == 2
}

// Patches of set wax, from a speck to a full cell thick, that are close enough to touch.
type Offset = Int where 0 <= it < 8
type Specks = Int where 1 <= it <= full
data Patch { column: Offset, row: Offset, wider: Offset, taller: Offset, dye: Dye, specks: Specks }

test "any set wax comes to rest joined to the tray, and firm wax that was joined stays put" (
  patches: List<Patch>,
) {
  set_time_limit(480s)
  var body = Body()
  for patch in patches {
    for row in 2 * patch.row..=2 * patch.row + patch.taller {
      for column in patch.column..=patch.column + patch.wider / 2 {
        at = grid.cell(column, row)
        _ = body.wax.pour(at, patch.dye, patch.specks)
        _ = body.wax.freeze(at, full)
      }
    }
  }

  var joined = joined_to_tray(body)
  joined.retain(at => body.is_firm(at))
  standing = joined.map(at => body.wax.places[at])

  // No patch is more than 21 mm up.
  for _ in 0..22 { step(edit body) }
  expect wax_in_air(body) == [] and joined.map(at => body.wax.places[at]) == standing
  at_rest = body.wax
  step(edit body)
  expect body.wax == at_rest
}

test "a film stays on a wall and under a ledge, but nothing hangs from it or stands on it" {
  var body = Body()
  add_block(edit body, (10, 10), (0, 20))
  add_block(edit body, (11, 15), (20, 20))
  (clinging, others) = ([(11, 10), (15, 19)], [(12, 10), (15, 18), (20, 0), (20, 1), (20, 2)])
  for (column, row) in clinging[..] + others {
    _ = body.wax.pour(grid.cell(column, row), :jade, 100)
    _ = body.wax.freeze(grid.cell(column, row), 100)
  }

  for _ in 0..20 { step(edit body) }
  expect clinging.map(((column, row)) => body.wax.solid(grid.cell(column, row))) == [100, 100]
  expect [12, 15, 20].map(column => body.wax.solid(grid.cell(column, 0))) == [100, 100, 300]
}
