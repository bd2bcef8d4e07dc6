// Liquid wax falls, creeps down walls in beads, and levels out into pools.
import random { Rng }
import ./body { Body, melting_point }
import ./draft { Draft }
import ./grid { Cell }
import ./wax { full }

// Wax on a wall waits until there's this much of it, and then runs as a bead.
const bead = full * 25 / 100

// A running bead leaves this much behind in each cell.
const trail = full / 80

// A pool stands this deep at its edge before it spreads onto dry ground.
const meniscus = full * 28 / 100

const leveling_sweeps = 2

// `cells` has to run from the bottom up, so that nothing falls twice in one step.
pub fn step(edit body: Body, cells: [Cell], draft: Draft, edit rng: Rng) {
  claim body.wax.is_only_rearranged(old body.wax)

  var surface = List<Cell>()
  for at in cells {
    if body.wax.liquid(at) == 0 { continue }
    descend(edit body, at, draft.across(grid.column_of(at)), edit rng)
    if is_resting(body, at) and has_room_beside(body, at) { surface.push(at) }
    mix_colors(edit body, at, edit rng)
  }

  for _ in 0..leveling_sweeps {
    for at in surface { spread(edit body, at, 1) }
    for at in reverse surface { spread(edit body, at, -1) }
  }
}

pub fn is_resting(body: Body, at: Cell) -> Bool {
  below = grid.below(at) else return true
  body.wax.room(below) == 0
}

fn has_room_beside(body: Body, at: Cell) -> Bool {
  body.wax.room(grid.beside(at, -1) else at) > 0 or body.wax.room(grid.beside(at, 1) else at) > 0
}

fn is_firm(body: Body, at: Cell?) -> Bool { body.is_firm(at else return false) }

fn is_on_wall(body: Body, at: Cell) -> Bool {
  body.is_firm(at) or is_firm(body, grid.beside(at, -1)) or is_firm(body, grid.beside(at, 1))
}

fn is_clinging(body: Body, at: Cell) -> Bool {
  is_on_wall(body, at) or is_firm(body, grid.above(at))
}

// Wax can't rest on the end of a thin ledge, so a spill builds a curtain and not a shelf.
fn is_at_lip(body: Body, at: Cell) -> Bool {
  is_on_wall(body, at)
    and [1, 2, 3].any(depth => not is_on_wall(body, grid.rows_below(at, depth) else at))
}

fn descend(edit body: Body, at: Cell, draft: F64, edit rng: Rng) {
  below = grid.below(at) else return
  if body.wax.room(below) == 0 { return }

  liquid = body.wax.liquid(at)
  if is_resting(body, below) {
    body.flow(at, below, liquid)
  } else if not is_clinging(body, at) {
    body.flow(at, blown(body, below, draft, edit rng), liquid)
  } else if is_at_lip(body, at) {
    body.flow(at, down_wall(body, below), liquid)
  } else if liquid >= bead and rng.chance(runniness(body.warmth[at])) {
    body.flow(at, along_ceiling(body, at) else down_wall(body, below), liquid - trail)
  }
}

// The chance that a bead moves on in a step. It slows down as it cools.
fn runniness(warmth: F64) -> F64 { (0.5 * warmth / melting_point).clamp(0.15, 0.6) }

// A draft sometimes carries a falling drop to one side.
fn blown(body: Body, below: Cell, draft: F64, edit rng: Rng) -> Cell {
  downwind = grid.beside(below, if draft < 0 { -1 } else { 1 }) else below
  if rng.chance(draft.abs() * 0.25) and not body.is_firm(downwind) { return downwind }
  down_wall(body, below)
}

// A drop follows a wall that curves in under it.
fn down_wall(body: Body, below: Cell) -> Cell {
  if is_on_wall(body, below) { return below }
  for side in [-1, 1] {
    aside = grid.beside(below, side) else continue
    if is_clinging(body, aside) and body.wax.room(aside) > 0 { return aside }
  }

  below
}

// Under an overhang, a bead creeps back toward the wall, as tea does under a spout.
fn along_ceiling(body: Body, at: Cell) -> Cell? {
  if is_on_wall(body, at) { return none }
  for side in [-1, 1] {
    var ahead = at
    while is_firm(body, grid.above(ahead)) {
      ahead = grid.beside(ahead, side) else break
      if body.is_firm(ahead) { return grid.beside(at, side) }
    }
  }

  none
}

fn spread(edit body: Body, at: Cell, side: Int) {
  neighbor = grid.beside(at, side) else return
  drop = body.wax.amount(at) - body.wax.amount(neighbor)
  is_held_back = body.wax.amount(neighbor) == 0 and drop < meniscus
  if drop > 1 and not is_held_back { body.flow(at, neighbor, drop / 2) }
}

fn mix_colors(edit body: Body, at: Cell, edit rng: Rng) {
  roll = rng.float()
  if roll > 0.2 { return }
  neighbor = (if roll < 0.17 { grid.beside(at, 1) } else { grid.above(at) }) else return
  if body.wax.liquid(neighbor) > 0 { body.wax.stir(at, neighbor, full / 2) }
}
