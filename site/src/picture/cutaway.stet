// The wax's cut face. Each cell is one pixel of a texture, which the shader smooths into a shape.
import graphics { Sampler, Texture }
import shading { Rgb, Rgba, Vec2, noise, rgba, saturate, sin, smoothstep, transparent, vec2, white }
import ../rules/body { Body }
import ../rules/grid
import ../rules/wax { full }
import ./colors { firelight }
import ./lighting { Light }
import ./slopes

const extent = vec2(grid.width, grid.height)

// `color` has how full each cell is as its alpha. `state` has the liquid as red, and half of the
// warmth as green. All are scaled by the fullness, so that they blend properly at an edge.
pub data Cutaway { color: Texture, state: Texture }

// While a candle is being poured, it's shown only up to `pour_level`, and looks molten near there.
pub fn Cutaway.new(body: Body, pour_level: Int?) -> Cutaway {
  var color = blank_cells(), state = blank_cells()
  for at, fullness in shown_fullness(body) {
    if fullness == 0 { continue }
    held = body.wax.places[at]
    warmth = saturate(F32(body.warmth[at]) / 2)
    color[at] = (colors.mixed(held.solid, held.liquid).opaque() * fullness).to_bytes()
    state[at] = rgba(F32(held.liquid.total) / full, warmth * fullness, 0, 1).to_bytes()
  }

  if pour_level is some(level) {
    color[level * grid.width..].fill(0)
    state[max(level - 7, 0) * grid.width..].fill(rgba(1, 0.6, 0, 1).to_bytes())
  }

  Cutaway { color: texture_of(color), state: texture_of(state) }
}

// How full each cell is drawn, from 0 to 1.
fn shown_fullness(body: Body) -> List<F32> {
  shaved = slopes.shavings(body)
  List.filled_by(grid.cell_count, at => F32(body.fullness(at)) - shaved[at])
}

pub fn blank_cells() -> List<u32> { List.filled(grid.cell_count, u32(0)) }

pub fn texture_of(cells: [u32]) -> Texture {
  graphics.create_texture(cells, grid.width, Sampler {
    repeats: false,
    srgb: false,
    mipmaps: false,
  })
}

pub fn sample(cells: Texture, at: Vec2) -> Rgba {
  if 0 < at.x < extent.x and at.y < extent.y { cells.sample(at / extent) } else { transparent }
}

// A wider average, which rounds off the cells' corners.
pub fn sample_smoothly(cells: Texture, at: Vec2, radius: F32) -> Rgba {
  (a, b) = (vec2(0.9, 0.45) * radius, vec2(-0.45, 0.9) * radius)
  (sample(cells, at + a) + sample(cells, at - a) + sample(cells, at + b) + sample(cells, at - b))
    / 4
}

pub fn Cutaway.color_at(self, at: Vec2, light: Light, time: F32) -> Rgba {
  cell = sample_smoothly(@color, at, 0.7)
  cover = smoothstep(0.22, 0.34, cell.a) * smoothstep(-0.2, 0, at.y)
  if cover <= 0 { return transparent }

  state = sample_smoothly(@state, at, 0.7) / cell.a
  (dye, melt) = (cell.rgb() / cell.a, smoothstep(0.25, 0.75, state.r))
  outward = @outward(at)
  inside = set_wax(dye, at, light, state.g).mix(molten_wax(dye, at, light, time), melt)

  // The edge is shaded as though it were rounded, and shines where it's wet.
  rounding = 1 + outward.dot(vec2(-0.16, 0.34)) - outward.length() * 0.22
  gloss = saturate(outward.y * 0.7 + outward.length() * 0.35).powi(3) * (0.06 + melt * 0.4)
  (
    inside * rounding + firelight * dye.mix(white, 0.35) * (gloss * (light.direct + 0.25))
  ).with_alpha(cover)
}

// Points out of the wax near its edge, and is zero deep inside.
fn Cutaway.outward(self, at: Vec2) -> Vec2 {
  (across, up) = (vec2(1.3, 0), vec2(0, 1.3))
  vec2(
    sample(@color, at - across).a - sample(@color, at + across).a,
    sample(@color, at - up).a - sample(@color, at + up).a,
  )
}

// Solid wax is cloudy with crystals, which clear as it warms.
fn set_wax(dye: Rgb, at: Vec2, light: Light, warmth: F32) -> Rgb {
  crystals = noise(at * vec2(0.12, 0.3)) * 0.6 + noise(at * 2.1) * 0.4
  frosted = dye.mix(white, crystals * 0.06 * saturate(1 - warmth * 1.6))
  frosted * light.ambient * (0.92 + crystals * 0.16) + dye * firelight * (light.scattered * 1.3)
}

fn molten_wax(dye: Rgb, at: Vec2, light: Light, time: F32) -> Rgb {
  eddies = sin(noise(at * vec2(0.16, 0.4) + vec2(0, -time * 0.5)) * 14 + time)
  dye * (light.ambient * 1.3 + firelight * (0.45 + light.scattered * 1.6)) * (1 + eddies * 0.14)
}
