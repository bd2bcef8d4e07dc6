// Solid wax that has lost its hold on the tray falls, as a melted-through wall or an icicle does.
import ./body { Body }
import ./grid { Cell }
import ./wax { Wax, full }

// Whether these cells are joined to nothing. None is on the tray, and none shares a side with any
// other cell that's at least half solid.
spec fn is_in_air(wax: Wax, cells: Set<Cell>) -> Bool {
  every at: Cell {
    not cells.has(at)
      or (grid.row_of(at) > 0 and every near: Cell {
        grid.moves_between(at, near) != 1 or cells.has(near) or wax.solid(near) < full / 2
      })
  }
}

// Drops each loose piece by one cell. It sinks through liquid, which wells up behind it. Thin wax
// can't stand on thin wax, so it packs into that.
pub fn step(edit body: Body) {
  claim body.wax.is_only_rearranged(old body.wax)

  // If all the wax has set and none of it moves, there's none in the air.
  claim if every at: Cell {
    old body.wax.liquid(at) == 0 and body.wax.solid(at) == old body.wax.solid(at)
  } {
    every cells: Set<Cell> {
      not is_in_air(old body.wax, cells)
        or every at: Cell { not cells.has(at) or old body.wax.solid(at) == 0 }
    }
  }

  spec has_set = every at: Cell { old body.wax.liquid(at) == 0 }
  is_held = find_held(body)
  for at in grid.width..grid.cell_count {
    // The lowest loose wax moves down, and nothing takes it from where it went.
    invariant not has_set
      or (any under in 0..at - grid.width { body.wax.solid(under) > old body.wax.solid(under) })
      or (body.wax.places == old body.wax.places
        and every done in 0..at { is_held[done] or body.wax.solid(done) == 0 })

    if is_held[at] or body.wax.solid(at) == 0 { continue }
    below = at - grid.width
    if body.wax.solid(below) == 0 or (body.is_firm(at) and not body.is_firm(below)) {
      body.wax.swap(at, below)
      body.warmth.swap(at, below)
    } else {
      body.crumble(at, below)
    }
  }
}

// A cell is held if it's on the tray, or shares a side with a firm cell that's held.
fn find_held(body: Body) -> List<Bool> {
  claim result.size == grid.cell_count and every at in 0..grid.width { result[at] }
  claim has_none_in_air(body.wax, result)
  claim every under in 0..grid.cell_count - grid.width { bears_up(body, result, under) }

  var is_held = List.filled(grid.cell_count, false)
  var waiting = List<Cell>()
  for at in 0..grid.width {
    is_held[at] = true
    waiting.push(at)
  }

  while waiting.pop() is some(at) {
    invariant has_none_in_air(body.wax, is_held) and waiting.all(next => is_held[next])
    invariant every under in 0..grid.cell_count - grid.width {
      bears_up(body, is_held, under) or waiting.has(under)
    }

    if not body.is_firm(at) { continue }
    for k, neighbor in [grid.above(at), grid.below(at), grid.beside(at, -1), grid.beside(at, 1)] {
      invariant has_none_in_air(body.wax, is_held)
        and waiting.all(next => is_held[next])
        and is_held[at]
      invariant every under in 0..grid.cell_count - grid.width {
        bears_up(body, is_held, under) or waiting.has(under) or (under == at and k == 0)
      }

      near = neighbor else continue
      prove grid.moves_between(near, at) == 1
      if not replace(edit is_held[near], true) { waiting.push(near) }
    }
  }

  is_held
}

spec fn has_none_in_air(wax: Wax, is_held: [Bool]) -> Bool {
  is_held.size == grid.cell_count and every cells: Set<Cell> {
    not is_in_air(wax, cells) or every at: Cell { not (cells.has(at) and is_held[at]) }
  }
}

// Whether the cell above this one is held, if this one is firm and held.
spec fn bears_up(body: Body, is_held: [Bool], at: Cell) -> Bool {
  require is_held.size == grid.cell_count and at < grid.cell_count - grid.width

  is_held[at + grid.width] or not (is_held[at] and body.is_firm(at))
}
