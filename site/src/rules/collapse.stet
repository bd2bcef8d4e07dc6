// Solid wax that has lost its hold on the tray falls, as a melted-through wall or an icicle does.
import ./body { Body }
import ./grid { Cell }
import ./wax { Wax, full }

// Whether these cells are joined to nothing. None is on the tray, and none shares a side with any
// other cell that's at least half solid.
spec fn is_in_air(wax: Wax, cells: Set<Cell>) -> Bool {
  every at: Cell {
    not cells.has(at)
      or (grid.row_of(at) > 0 and every near: Cell {
        grid.moves_between(at, near) != 1 or cells.has(near) or wax.solid(near) < full / 2
      })
  }
}

// Drops each loose piece by one cell. It sinks through liquid, which wells up behind it.
pub fn step(edit body: Body) {
  claim body.wax.is_only_rearranged(old body.wax)

  // If all the wax has set and none of it moves, there's none in the air.
  claim if every at: Cell {
    old body.wax.liquid(at) == 0 and body.wax.solid(at) == old body.wax.solid(at)
  } {
    every cells: Set<Cell> {
      not is_in_air(old body.wax, cells)
        or every at: Cell { not cells.has(at) or old body.wax.solid(at) == 0 }
    }
  }

  is_held = find_held(body)
  for at in grid.width..grid.cell_count {
    if is_held[at] or body.wax.solid(at) == 0 { continue }
    below = at - grid.width
    if body.wax.solid(below) == 0 or (body.is_firm(at) and not body.is_firm(below)) {
      body.wax.swap(at, below)
      body.warmth.swap(at, below)
    }
  }
}

// A cell is held if it's on the tray, or shares a side with a firm cell that's held.
fn find_held(body: Body) -> List<Bool> {
  var is_held = List.filled(grid.cell_count, false)
  var waiting = List<Cell>()
  for at in 0..grid.width {
    is_held[at] = true
    waiting.push(at)
  }

  while waiting.pop() is some(at) {
    if not body.is_firm(at) { continue }
    for neighbor in [grid.beside(at, -1), grid.beside(at, 1), grid.above(at), grid.below(at)] {
      near = neighbor else continue
      if not replace(edit is_held[near], true) { waiting.push(near) }
    }
  }

  is_held
}
