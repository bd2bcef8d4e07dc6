// Finding a wick's foot, which is the top of the wax that it stands in.
part of wick

// Wax that lands on a pool seldom fills every chink, so 2 mm of air doesn't part the two.
const widest_chink = 2 * full

// The top cell of the wax that the wick stands in.
fn Wick.find_foot(self, body: Body) -> Cell {
  spec tip_row = @tip.to_int_clamped(0, grid.height - 1)
  claim grid.column_of(result) == @column and grid.row_of(result) <= tip_row
  claim grid.row_of(result) == 0 or @can_stand_in(body.wax, grid.row_of(result))
  claim every row in grid.row_of(result) + 1..=tip_row { not @can_stand_in(body.wax, row) }

  var top: Row = @tip.to_int_clamped(0, grid.height - 1)
  if @state == :burning {
    // The pool may have sunk since the last step, and wax may have built up on it.
    pool = highest_standing(body, @column, min(@foot_row, top))
    top = highest_joined_to_pool(body, @column, pool, top)
  }

  grid.cell(@column, highest_standing(body, @column, top))
}

// The highest row of wax in a column, up to `top`. A drop that's only falling past doesn't count.
fn highest_standing(body: Body, column: Column, top: Row) -> Row {
  claim result <= top and (result == 0 or has_standing_wax(body.wax, grid.cell(column, result)))
  claim every row in result + 1..=top { not has_standing_wax(body.wax, grid.cell(column, row)) }

  for row in reverse 0..=top {
    at = grid.cell(column, row)
    if body.is_firm(at) or (body.wax.amount(at) > 0 and is_borne_up(body, at)) { return row }
  }

  0
}

// A falling splash can fill a cell or two, so one full cell below doesn't show that wax has landed.
fn is_borne_up(body: Body, at: Cell) -> Bool {
  for depth in 1..=3 {
    under = grid.rows_below(at, depth) else break
    if body.wax.room(under) > 0 { return false }
    if body.is_firm(under) { break }
  }

  true
}

// The highest row, up to `top`, that has no more than a chink of air between it and row `pool`.
fn highest_joined_to_pool(body: Body, column: Column, pool: Row, top: Row) -> Row {
  proved require pool <= top
  claim pool <= result <= top
  claim every row in pool..=top {
    (row <= result) == (air_between(body.wax, column, pool, row) <= widest_chink)
  }

  var air = 0
  for row in pool..top {
    air += body.wax.room(grid.cell(column, row))
    if air > widest_chink { return row }
  }

  top
}

// The same rule, as the claims state it.

// A wick that's out can stand in any wax that has landed, but a flame only in its own pool.
spec fn Wick.can_stand_in(self, wax: Wax, row: Row) -> Bool {
  has_standing_wax(wax, grid.cell(@column, row)) and (@state != :burning or @is_in_pool(wax, row))
}

// Whether a row is joined, across no more than a chink of air, to the tray or to wax that's no
// higher than the foot was.
spec fn Wick.is_in_pool(self, wax: Wax, row: Row) -> Bool {
  any base in 0..=@foot_row {
    (base == 0 or has_standing_wax(wax, grid.cell(@column, base)))
      and air_between(wax, @column, base, row) <= widest_chink
  }
}

// The room in a column's cells, from row `low` up to just under row `high`.
spec fn air_between(wax: Wax, column: Column, low: Row, high: Row) -> Int {
  range_list(low, high).sum(row => wax.room(grid.cell(column, row)))
}

// Whether a cell is half full of solid wax, or has any wax with no air close under it.
spec fn has_standing_wax(wax: Wax, at: Cell) -> Bool {
  wax.solid(at) >= full / 2 or (wax.amount(at) > 0 and not has_air_under(wax, at))
}

// Whether there's room in one of the three cells below, with no solid wax in between.
spec fn has_air_under(wax: Wax, at: Cell) -> Bool {
  any depth in 1..=min(3, grid.row_of(at)) {
    wax.amount(at - depth * grid.width) < full
      and every nearer in 1..depth { wax.solid(at - nearer * grid.width) < full / 2 }
  }
}
