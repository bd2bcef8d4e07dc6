// A spoon moves liquid wax from one part of the cutaway to another. What it holds has no warmth to
// lose, so it never sets.
import shading { Vec2 }
import ./body { Body }
import ./grid
import ./wax { spoon_bowl }

const reach: F32 = 5

// Takes up to `wanted` specks of the liquid that's in reach, the nearest first.
pub fn dip(edit body: Body, hand: Vec2, wanted: Size) {
  cells = grid.cells_within(hand, reach).sorted_by(at => (grid.center_of(at) - hand).length())
  var due = wanted
  for at in cells {
    if body.wax.liquid(at) > 0 { due -= body.wax.flow(at, spoon_bowl, due) }
  }
}
