// The cutaway is a grid of square cells, each a millimeter wide. Row 0 lies on the tray, and rows
// count upward.
import shading { Vec2, vec2 }

pub const width = 181
pub const height = 150
pub const cell_count = width * height
pub const middle = 90

pub type Column = Int where 0 <= it < width
pub type Row = Int where 0 <= it < height
pub type Cell = Int where 0 <= it < cell_count

pub fn cell(column: Column, row: Row) -> Cell { row * width + column }

pub fn column_of(at: Cell) -> Column { at % width }

pub fn row_of(at: Cell) -> Row { at / width }

pub fn above(at: Cell) -> Cell? { Cell.of(at + width) }

pub fn below(at: Cell) -> Cell? { Cell.of(at - width) }

pub fn rows_below(at: Cell, rows: Size) -> Cell? { Cell.of(at - rows * width) }

// `side` counts cells to the right, and is negative for the left.
pub fn beside(at: Cell, side: Int) -> Cell? {
  if 0 <= column_of(at) + side < width { at + side } else { none }
}

pub fn center_of(at: Cell) -> Vec2 { vec2(F32(column_of(at)) + 0.5, F32(row_of(at)) + 0.5) }

pub fn cell_at(point: Vec2) -> Cell? {
  column = try Column.of(try point.x.floor().to_int())
  cell(column, try Row.of(try point.y.floor().to_int()))
}

// The cell at a point, or the one at the grid's edge if the point is beyond that.
pub fn cell_nearest(point: Vec2) -> Cell {
  cell(point.x.to_int_clamped(0, width - 1), point.y.to_int_clamped(0, height - 1))
}

// How far apart two cells are, along rows and columns.
pub spec fn moves_between(a: Cell, b: Cell) -> Int {
  (column_of(a) - column_of(b)).abs() + (row_of(a) - row_of(b)).abs()
}

// The cells that are this many moves from `center`, from the top down.
pub fn ring_around(center: Cell, distance: Size) -> List<Cell> {
  claim every at: Cell { result.has(at) == (moves_between(center, at) == distance) }

  var found = List<Cell>()
  for row in reverse 0..height {
    invariant every at: Cell {
      found.has(at) == (row_of(at) >= row and moves_between(center, at) == distance)
    }

    across = distance - (row - row_of(center)).abs()
    (left, right) = (column_of(center) - across, column_of(center) + across)
    if across >= 0 and left >= 0 { found.push(cell(left, row)) }
    if across > 0 and right < width { found.push(cell(right, row)) }
  }

  found
}

// The cells whose centers are in a disc.
pub fn cells_within(center: Vec2, radius: F32) -> List<Cell> {
  (low, high) = (center - radius, center + radius)
  var found = List<Cell>()
  for row in low.y.to_int_clamped(0, height - 1)..=high.y.to_int_clamped(0, height - 1) {
    for column in low.x.to_int_clamped(0, width - 1)..=high.x.to_int_clamped(0, width - 1) {
      at = cell(column, row)
      if (center_of(at) - center).length() <= radius { found.push(at) }
    }
  }

  found
}

expect cells_within(center_of(cell(0, 0)), 1) == [cell(0, 0), cell(1, 0), cell(0, 1)]
expect ring_around(cell(7, 3), 0) == [cell(7, 3)]
expect ring_around(cell(7, 3), 1) == [cell(7, 4), cell(6, 3), cell(8, 3), cell(7, 2)]
expect ring_around(cell(0, 0), 2) == [cell(0, 2), cell(1, 1), cell(2, 0)]
expect cell_nearest(vec2(7.9, 3.9)) == cell(7, 3) and cell_nearest(vec2(-5, 400)) == cell(0, 149)
expect cell_at(center_of(cell(7, 3))) == cell(7, 3)
expect cell_at(vec2(-0.5, 3)) is none
expect beside(cell(0, 3), -1) is none and beside(cell(width - 1, 3), 1) is none
expect below(cell(7, 0)) is none and above(cell(7, 0)) == cell(7, 1)
expect rows_below(cell(7, 3), 3) == cell(7, 0) and rows_below(cell(7, 3), 4) is none
