// A spoon moves liquid wax from one part of the cutaway to another. What it holds has no warmth to
// lose, so it never sets.
import shading { Vec2 }
import ./body { Body }
import ./grid { Cell }
import ./wax { spoon_bowl }

const reach: F32 = 5

pub type Spoon = held(hand: Vec2) | tipped(spout: Cell)

// Takes up to `wanted` specks of the liquid that's in reach, the nearest first.
pub fn dip(edit body: Body, hand: Vec2, wanted: Size) {
  cells = grid.cells_within(hand, reach).sorted_by(at => (grid.center_of(at) - hand).length())
  var due = wanted
  for at in cells {
    if body.wax.liquid(at) > 0 { due -= body.wax.flow(at, spoon_bowl, due) }
  }
}

// Lets out `wanted` specks, or all that there are. A spoon may be let go in the pool or in solid
// wax, so what doesn't fit at the spout goes to the nearest cells that have room.
pub fn tip(edit body: Body, spout: Cell, wanted: Size, warmth: F64) {
  var due = min(wanted, body.wax.liquid(spoon_bowl))
  for distance in 0..grid.width + grid.height {
    if due == 0 { return }
    for at in grid.ring_around(spout, distance) { due -= body.pour_from_spoon(at, due, warmth) }
  }
}
