// A spoon moves liquid wax from one part of the cutaway to another. What it holds has no warmth to
// lose, so it never sets.
import shading { Vec2 }
import ./body { Body }
import ./grid { Cell }
import ./wax { Wax, place_count, spoon_bowl }

const reach: F32 = 5

pub type Spoon = held(hand: Vec2) | tipped(spout: Cell)

// Whether only liquid has moved, and none of it into or out of a wick.
spec fn is_only_spooned(before: Wax, after: Wax) -> Bool {
  after.poured == before.poured
    and after.burned == before.burned
    and (every at in 0..place_count { after.places[at].solid == before.places[at].solid })
    and (every at in grid.cell_count..spoon_bowl { after.places[at] == before.places[at] })
}

// Takes up to `wanted` specks of the liquid that's in reach, the nearest first.
pub fn dip(edit body: Body, hand: Vec2, wanted: Size) {
  spec near = grid.cells_within(hand, 5)
  spec most = min(wanted, old body.wax.room(spoon_bowl))
  spec had = old body.wax.liquid(spoon_bowl)

  // It takes all that it may, unless the liquid in reach runs out.
  claim had <= body.wax.liquid(spoon_bowl) <= had + most
  claim body.wax.liquid(spoon_bowl) == had + most or every at in near { body.wax.liquid(at) == 0 }

  // It takes only liquid, and only from cells that are in reach.
  claim is_only_spooned(old body.wax, body.wax)
  claim every at in 0..grid.cell_count {
    body.wax.places[at] == old body.wax.places[at]
      or (near.has(at) and body.wax.liquid(at) <= old body.wax.liquid(at))
  }

  // Where there's no liquid, it might as well not be there.
  claim if every at in near { old body.wax.liquid(at) == 0 } { identical(body, old body) }

  cells = grid.cells_within(hand, reach).sorted_by(at => (grid.center_of(at) - hand).length())
  var due = wanted
  for k, at in cells {
    invariant due == wanted - (body.wax.liquid(spoon_bowl) - had)
    invariant due == 0
      or body.wax.room(spoon_bowl) == 0
      or every done in cells[..k] { body.wax.liquid(done) == 0 }

    if body.wax.liquid(at) > 0 { due -= body.wax.flow(at, spoon_bowl, due) }
  }
}

// Whether every cell that's less than this many moves from the spout is full.
spec fn is_full_within(wax: Wax, spout: Cell, distance: Int) -> Bool {
  every at: Cell {
    grid.moves_between(spout, at) >= distance or wax.room(at) == 0
  }
}

// Lets out `wanted` specks, or all that there are. A spoon may be let go in the pool or in solid
// wax, so what doesn't fit at the spout goes to the nearest cells that have room.
pub fn tip(edit body: Body, spout: Cell, wanted: Size, warmth: F64) {
  spec had = old body.wax.liquid(spoon_bowl)
  spec most = min(wanted, had)

  // It lets out all that it may, unless every cell is full.
  claim had - most <= body.wax.liquid(spoon_bowl) <= had
  claim body.wax.liquid(spoon_bowl) == had - most
    or every at in 0..grid.cell_count { body.wax.room(at) == 0 }
  claim is_only_spooned(old body.wax, body.wax)

  // No cell gets any while one that's nearer the spout has room.
  claim every at: Cell {
    body.wax.places[at] == old body.wax.places[at]
      or is_full_within(body.wax, spout, grid.moves_between(spout, at))
  }

  var due = min(wanted, body.wax.liquid(spoon_bowl))
  for distance in 0..grid.width + grid.height {
    invariant body.wax.liquid(spoon_bowl) == had - most + due
    invariant due == 0 or is_full_within(body.wax, spout, distance)

    if due == 0 { return }
    ring = grid.ring_around(spout, distance)
    for k, at in ring {
      invariant is_full_within(body.wax, spout, distance)
      invariant due == 0 or every done in ring[..k] { body.wax.room(done) == 0 }
      invariant every other: Cell {
        body.wax.places[other] == old body.wax.places[other]
          or grid.moves_between(spout, other) <= distance
      }

      due -= body.pour_from_spoon(at, due, warmth)
    }
  }
}
