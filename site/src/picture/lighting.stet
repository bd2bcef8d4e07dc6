// How much of the flames' light reaches each place, straight or through wax.
import graphics { Texture }
import shading { Camera2d, Rgb, Rgba, Vec2, exp, rgba }
import ./cutaway

// There's one for each wick, and one for the match.
pub const lamp_count = 6

const samples_per_ray = 24

pub data Lamp { at: Vec2 = Vec2.zero(), power: F32 = 0 }

// Wax soon blocks `direct` light, but glows with `scattered` light a long way in.
pub data Light { direct: F32, scattered: F32, unblocked: F32, ambient: Rgb }

// The light is traced once a frame, for a small picture of all that's in view.
pub data LightMap { texture: Texture, view: Camera2d, ambient: Rgb }

pub fn LightMap.at(self, point: Vec2) -> Light {
  texel = @texture.sample((point - @view.top_left) / @view.size)
  Light { direct: texel.r, scattered: texel.g, unblocked: texel.b, ambient: @ambient }
}

// One pixel of the light map.
pub fn trace_lamps(lamps: [Lamp; lamp_count], wax: Texture, at: Vec2) -> Rgba {
  var sum = rgba(0, 0, 0, 1)
  for lamp in lamps {
    if lamp.power <= 0 { continue }
    depth = wax_between(wax, at, lamp.at)
    strength = lamp.power / (1 + (at - lamp.at).length_squared() / 1100)
    sum += rgba(exp(-depth * 0.14), exp(-depth * 0.04), 1, 0) * strength
  }

  sum
}

fn wax_between(wax: Texture, from: Vec2, to: Vec2) -> F32 {
  var sum: F32 = 0
  for k in 0..samples_per_ray {
    sum += cutaway.sample(wax, from.mix(to, (F32(k) + 0.5) / samples_per_ray)).a
  }

  sum * (to - from).length() / samples_per_ray
}
