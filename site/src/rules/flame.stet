// A flame's size and lean, and the heat that it throws on the wax around it.
import math { tau }
import random { Rng }
import shading { Vec2, direction, vec2 }
import ./body { Body }
import ./grid
import ./wax { full }

// The heat that's radiated when a full cell of wax burns.
const heat_of_burning = 14.0

const rays_per_step = 24
const longest_ray = 64

// `root` is the bottom of the flame, and `lean` is its angle from upright, toward the right.
pub data Flame { root: Vec2, height: F32, lean: F32 }

// A flame's area in the cutaway is in proportion to the specks that it burns in a step.
pub fn height_for(fuel: Size) -> F32 { 0.72 * F32(fuel).sqrt() }

// No fuel gives no flame, and each speck more gives a taller one, well past what any wick can draw.
pub proof fn more_fuel_is_taller(less: Size, more: Size) {
  claim height_for(0) == 0
  claim if less < more <= 10_000 { height_for(less) < height_for(more) }
}

pub fn lean_in(draft: F32) -> F32 { (draft * 2).atan() }

// A flame is anchored at its root, so it bends more toward its tip. `along` runs from 0 to 1.
pub fn Flame.point_at(self, along: F32) -> Vec2 {
  angle = @lean * (0.6 + 0.4 * along)
  @root + vec2(angle.sin(), angle.cos()) * (along * @height)
}

// Where its light and heat seem to come from.
pub fn Flame.heart(self) -> Vec2 { @point_at(0.36) }

// Heat goes out equally in all directions, so near wax gets more of it, and shades what's behind.
pub fn Flame.radiate(self, edit body: Body, fuel: Size, edit rng: Rng) {
  claim identical(body.wax, old body.wax)

  heat = heat_of_burning * F64(fuel) / full / rays_per_step
  (heart, offset) = (@heart(), F32(rng.float()))
  for ray in 0..rays_per_step {
    cast_ray(edit body, heart, direction((F32(ray) + offset) / rays_per_step * tau), heat)
  }
}

// A cell that's partly full takes that part of the heat, and lets the rest through.
fn cast_ray(edit body: Body, from: Vec2, heading: Vec2, heat: F64) {
  var left = heat
  for distance in 0..longest_ray {
    // A flame can lean out past the grid's edge, and shine back in.
    at = grid.cell_at(from + heading * F32(distance)) else continue
    if body.wax.amount(at) == 0 { continue }
    body.add_heat(at, left * body.fullness(at))
    if body.wax.room(at) == 0 { return }
    left *= 1 - body.fullness(at)
  }
}
