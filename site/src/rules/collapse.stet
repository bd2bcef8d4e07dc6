// Solid wax that has lost its hold on the tray falls, as a melted-through wall or an icicle does.
import ./body { Body }
import ./grid { Cell }

// Drops each loose piece by one cell. It sinks through liquid, which wells up behind it.
pub fn step(edit body: Body) {
  claim body.wax.is_only_rearranged(old body.wax)

  is_held = find_held(body)
  for at in grid.width..grid.cell_count {
    if is_held[at] or body.wax.solid(at) == 0 { continue }
    below = at - grid.width
    if body.wax.solid(below) == 0 or (body.is_firm(at) and not body.is_firm(below)) {
      body.wax.swap(at, below)
      body.warmth.swap(at, below)
    }
  }
}

// A cell is held if it's on the tray, or shares a side with a firm cell that's held.
fn find_held(body: Body) -> List<Bool> {
  var is_held = List.filled(grid.cell_count, false)
  var waiting = List<Cell>()
  for at in 0..grid.width {
    is_held[at] = true
    waiting.push(at)
  }

  while waiting.pop() is some(at) {
    if not body.is_firm(at) { continue }
    for neighbor in [grid.beside(at, -1), grid.beside(at, 1), grid.above(at), grid.below(at)] {
      near = neighbor else continue
      if not replace(edit is_held[near], true) { waiting.push(near) }
    }
  }

  is_held
}
