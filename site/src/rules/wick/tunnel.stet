// Measuring the tunnel that a wick stands in. It's as deep as the lower of its two walls.
part of wick

// A wall is the firm wax that's within this many millimeters to one side.
const tunnel_radius = 16

// A break is a run of rows that have no such wax. One that's taller than this ends the wall.
const tallest_break = 2

// How many millimeters deep its tunnel is.
pub fn Wick.tunnel(self, body: Body) -> Size {
  claim @is_walled_in(body.wax, result) and not @is_walled_in(body.wax, result + 1)

  min(@wall_height(body, -1), @wall_height(body, 1))
}

// How far the solid wax near it on one side rises from its pool.
fn Wick.wall_height(self, body: Body, side: Int) -> Size {
  proved require side == -1 or side == 1
  claim @has_wall(body.wax, side, result) and not @has_wall(body.wax, side, result + 1)

  pool = @level.to_int_clamped(0, grid.height)
  var top = pool - 1
  for row in pool..grid.height {
    invariant pool - 1 <= top < row and row - top <= tallest_break + 1
    invariant top < pool or has_wax_beside(body.wax, @column, top, side)
    invariant every gap in top + 1..row { not has_wax_beside(body.wax, @column, gap, side) }

    if has_wall_near(body, grid.cell(@column, row), side) { top = row }
    if row - top > tallest_break { break }
  }

  max(top - pool, 0)
}

fn has_wall_near(body: Body, at: Cell, side: Int) -> Bool {
  proved require side == -1 or side == 1
  claim result == has_wax_beside(body.wax, grid.column_of(at), grid.row_of(at), side)

  for distance in 1..=tunnel_radius {
    if body.is_firm(grid.beside(at, side * distance) else break) { return true }
  }

  false
}

// The same rule, as the claims state it.

// Whether a wall on each side rises at least this many millimeters from its pool.
pub spec fn Wick.is_walled_in(self, wax: Wax, depth: Int) -> Bool {
  @has_wall(wax, -1, depth) and @has_wall(wax, 1, depth)
}

// A wall may have breaks of up to 2 mm, so of any three rows under its top, one has wax.
spec fn Wick.has_wall(self, wax: Wax, side: Int, depth: Int) -> Bool {
  pool = @level.to_int_clamped(0, grid.height)
  depth <= 0 or any top in pool + depth..grid.height {
    has_wax_beside(wax, @column, top, side) and is_unbroken(wax, @column, pool, top, side)
  }
}

spec fn is_unbroken(wax: Wax, column: Column, low: Int, high: Int, side: Int) -> Bool {
  every row in low..high - 2 {
    has_wax_beside(wax, column, row, side)
      or has_wax_beside(wax, column, row + 1, side)
      or has_wax_beside(wax, column, row + 2, side)
  }
}

// Whether a row has a cell that's at least half solid, within 16 mm to one side of a column.
spec fn has_wax_beside(wax: Wax, column: Column, row: Int, side: Int) -> Bool {
  0 <= row < grid.height and any other: Column {
    1 <= (if side < 0 { column - other } else { other - column }) <= 16
      and wax.solid(grid.cell(other, row)) >= full / 2
  }
}
