import ./body { Body }
import ./helpers { add_block, add_liquid }
import ./wax { full }

// The pillar's wax runs from column 68 to 112, and up to row 95.
fn pillar() -> Mold { Mold(:pillar, :sunset, :thick) }

expect shares_of(Wax(), pillar()) is none

test "wax outside the mold is spilled, solid or liquid, and wax in a wick is left" {
  var body = Body()
  add_block(edit body, (67, 68), (0, 1))
  add_liquid(edit body, (112, 113), (95, 96), :jade, 2)
  _ = body.wax.pour(grid.cell_count, :jade, 2 * full)
  _ = body.wax.burn(grid.cell_count, full)
  expect shares_of(body.wax, pillar()) == Shares { burned: 10, spilled: 50, left: 40 }
}

test "three equal shares still add up to 100" {
  var body = Body()
  add_liquid(edit body, (67, 69), (0, 0), :jade, 2)
  _ = body.wax.burn(grid.cell(69, 0), full)
  expect shares_of(body.wax, pillar()) == Shares { burned: 33, spilled: 34, left: 33 }
}
