// Wax fills whole cells, so a gentle slope is really a stair, with a ledge of one cell after each
// tread. For the picture, each tread is shaved to a wedge that runs out at its ledge.
import ../rules/body { Body }
import ../rules/grid { Cell, Column, Row }
import ../rules/wax { full }

// A bump that's no longer than this is a drip, and not the crest of a curve.
const longest_drip = 7

// This much wax on a face is too little to be seen.
const film = full / 4

// A cell of a face. `out` is the way to the air, and `on` is one of the two ways along the face.
data Spot { column: Int, row: Int, out: (Int, Int), on: (Int, Int) }

// A straight stretch of a face.
data Tread { first: Spot, length: Int }

// How much of each cell to leave out of the picture, from 0 to 1.
pub fn shavings(body: Body) -> List<F32> {
  var shaved = List.filled(grid.cell_count, F32(0))
  for at in 0..grid.cell_count {
    if body.wax.solid(at) < full or is_inside(body, at) { continue }
    for out in [(-1, 0), (1, 0), (0, -1), (0, 1)] {
      spot = Spot { column: grid.column_of(at), row: grid.row_of(at), out, on: (out.1, out.0) }
      if not spot.is_bare(body) { continue }
      for first in [spot, Spot { ..spot, on: (-out.1, -out.0) }] {
        if first.moved(-1, 0).is_bare(body) or first.moved(-1, 1).is_bare(body) { continue }
        shave_stair(edit shaved, body, stair_from(first, body))
      }
    }
  }

  shaved
}

// Most solid cells have solid wax on every side, and this passes over them quickly.
fn is_inside(body: Body, at: Cell) -> Bool {
  body.is_firm(grid.beside(at, -1) else at)
    and body.is_firm(grid.beside(at, 1) else at)
    and body.is_firm(grid.above(at) else at)
    and body.is_firm(grid.below(at) else at)
}

fn Spot.moved(self, on: Int, out: Int) -> Spot {
  Spot {
    ..self,
    column: @column + on * @on.0 + out * @out.0,
    row: @row + on * @on.1 + out * @out.1,
  }
}

fn Spot.cell(self) -> Cell? { grid.cell(try Column.of(@column), try Row.of(@row)) }

fn Spot.is_solid(self, body: Body) -> Bool { body.wax.solid(@cell() else return false) == full }

// Whether it's solid wax that faces the air. A thin wall or an icicle has none to spare for
// shaving.
fn Spot.is_bare(self, body: Body) -> Bool {
  body.wax.amount(@moved(0, 1).cell() else return false) < film
    and [0, -1, -2].all(out => @moved(0, out).is_solid(body))
}

// Follows a face for as long as it falls back by one cell at a time.
fn stair_from(start: Spot, body: Body) -> List<Tread> {
  var stair = List<Tread>(), first = start
  while first.is_bare(body) {
    var length = 1
    while first.moved(length, 0).is_bare(body) { length += 1 }
    stair.push(Tread { first, length })
    first = first.moved(length, -1)
  }

  stair
}

fn shave_stair(edit shaved: [F32], body: Body, stair: [Tread]) {
  for k, tread in stair {
    if run_of(stair, k) is some(run) {
      tread.shave(edit shaved, 0, run)
    } else if run_of(stair, k + 1) is some(run) {
      // The slope begins here, at the tray, a corner or a crest, or where an upright side ends.
      if tread.is_bump(body) and tread.length < max(run, longest_drip + 1) { continue }
      wedge = tread.length.clamp(run, 2 * run)
      tread.shave(edit shaved, tread.length - wedge, wedge)
    } else if run_of(stair, k - 1) is some(run) and tread.length <= run + 1 {
      // The slope carries on to its last corner.
      tread.shave(edit shaved, 0, max(run, tread.length))
    }
  }
}

// How far the slope runs between two ledges, if this tread is part of one. It isn't if it's at an
// end of the stair, or is so much longer than its neighbors that it's an upright side.
fn run_of(stair: [Tread], k: Int) -> Int? {
  (before, after) = (try stair.get(k - 1), try stair.get(k + 1))
  if stair[k].length <= 2 * max(before.length, after.length) { stair[k].length } else { none }
}

// Whether the first tread of a stair stands just one cell out from the face behind it.
fn Tread.is_bump(self, body: Body) -> Bool {
  not @first.moved(-1, 0).is_solid(body) and @first.moved(-1, -1).is_solid(body)
}

// Takes off a wedge that starts `from` cells along the tread, and is a cell deep after `run` more.
fn Tread.shave(self, edit shaved: [F32], from: Int, run: Int) {
  for along in max(from, 0)..@length {
    at = @first.moved(along, 0).cell() else panic("a tread is off the grid")
    shaved[at] = max(shaved[at], (F32(along - from) + 0.5) / F32(run))
  }
}
