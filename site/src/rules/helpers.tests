// Small arrangements of wax, and ways to measure them, that several modules' tests share.
import shading { vec2 }
import ./blend { Blend, Dye }
import ./body { Body }
import ./draft { Draft }
import ./grid
import ./mold { Mold }
import ./thickness { Thickness }
import ./wax { full }
import ./wick { Wick }

// The Pillar, carved away by one disc that takes in all of it. Its wick is left on the tray.
pub fn lone_wick(thickness: Thickness) -> Mold {
  var mold = Mold(:pillar, :sunset, thickness)
  mold.reshape(vec2(90, 50), 100, false)
  mold
}

// A mold with no wax and no wick, to build on.
pub fn empty_mold() -> Mold {
  var mold = lone_wick(:thick)
  mold.toggle_wick(grid.middle, :thick)
  mold
}

// A block of cold wax, from its first column and row up to its last.
pub fn add_block(edit body: Body, columns: (Int, Int), rows: (Int, Int), dye: Dye = :ivory) {
  for row in rows.0..=rows.1 {
    for column in columns.0..=columns.1 { body.cast(grid.cell(column, row), dye) }
  }
}

pub fn add_liquid(edit body: Body, columns: (Int, Int), rows: (Int, Int), dye: Dye, warmth: F64) {
  for row in rows.0..=rows.1 {
    for column in columns.0..=columns.1 { body.pour(grid.cell(column, row), dye, full, warmth) }
  }
}

// A full draft that blows both ways from a column.
pub fn parted_at(column: grid.Column) -> Draft {
  var draft = Draft.even(1)
  draft.columns[..column].fill(-1)
  draft
}

pub fn all_liquid(body: Body) -> Int { body.wax.places.sum(held => held.liquid.total) }

// The wax that has set in a block, from its first column and row up to its last.
pub fn set_in(body: Body, columns: (Int, Int), rows: (Int, Int)) -> Blend {
  var found = Blend()
  for row in rows.0..=rows.1 {
    for column in columns.0..=columns.1 { found.add(body.wax.places[grid.cell(column, row)].solid) }
  }

  found
}

// The cells on the tray, and those that touch a path up from it of cells that are half solid.
pub fn joined_to_tray(body: Body) -> Set<grid.Cell> {
  var joined = Set<grid.Cell>(), reached = List.filled_by(grid.width, k => grid.cell(k, 0))
  while reached.pop() is some(at) {
    if joined.has(at) { continue }
    joined.add(at)
    if 2 * body.wax.solid(at) >= full { reached.append(grid.ring_around(at, 1)) }
  }

  joined
}

// The column and row of each other cell that has any wax.
pub fn wax_in_air(body: Body) -> List<(Int, Int)> {
  joined = joined_to_tray(body)
  var found = List<(Int, Int)>()
  for at in 0..grid.cell_count {
    if body.wax.amount(at) > 0 and not joined.has(at) {
      found.push((grid.column_of(at), grid.row_of(at)))
    }
  }

  found
}

// The room in each cell that a wick runs through, from the tray up.
pub fn air_along(wick: Wick, body: Body) -> List<Int> {
  List.filled_by(grid.height, row => body.wax.room(grid.cell(wick.column, row)))
}

// How many millimeters of that air a flame rose across in a step, whether it then burned on or
// drowned.
pub fn air_crossed(air: [Int], before: Wick, after: Wick) -> F64 {
  if before.state != :burning or after.level <= before.level { return 0 }
  F64(air[row_under(before.level)..row_under(after.level)].sum()) / full
}

pub fn row_under(level: F32) -> Int { (level.ceil() - 1).to_int_clamped(0, grid.height - 1) }

// One wick as it is unlit, then burning, and then drowned. Its tip is at 11 mm.
pub fn life_of_wick() -> (Wick, Wick, Wick) {
  unlit = Wick(10, :medium, grid.cell_count, 3)
  var body = Body(), wick = copy unlit
  add_liquid(edit body, (9, 11), (0, 2), :jade, 2)
  for _ in 0..5 { wick.step(edit body, true) }
  burning = wick
  add_block(edit body, (9, 11), (3, 12))
  wick.step(edit body, false)
  expect (burning.state, wick.state) == (:burning, :drowned)
  (unlit, burning, wick)
}
