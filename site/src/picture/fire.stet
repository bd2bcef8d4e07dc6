// A flame as it's seen. The flicker is only for show, and never reaches the wax.
import shading {
  Quad, Rgba, Vec2, abs, direction, exp, noise, rgb, saturate, sin, smoothstep, vec2,
}
import ../rules/flame { Flame }
import ./colors { firelight }
import ./lighting { Lamp }

// A flame that's leaning in a draft flutters more than one in still air.
pub fn flickering(flame: Flame, time: F32) -> Flame {
  unrest = 0.06 + abs(flame.lean) * 0.25
  stretch = (noise(vec2(time * 8, flame.root.x)) - 0.5) * unrest * 1.4
  sway = (noise(vec2(time * 3.3, flame.root.x + 50)) - 0.5) * unrest * 1.6
  Flame { ..flame, height: flame.height * (1 + stretch), lean: flame.lean + sway }
}

pub fn lamp(flame: Flame) -> Lamp {
  Lamp { at: flame.heart(), power: (flame.height / 22).pow(1.3) }
}

pub fn quad(flame: Flame) -> Quad { Quad.square(flame.heart(), flame.height * 1.5) }

// The color is premultiplied, so that the halo only adds light.
pub fn color_at(flame: Flame, at: Vec2, time: F32) -> Rgba {
  offset = (at - flame.root) / flame.height
  upright = offset.rotate(direction(flame.lean * (0.6 + 0.4 * saturate(offset.length()))))
  along = saturate(upright.y)
  ripple = sin(along * 8 - time * 13) * along * along * (0.008 + abs(flame.lean) * 0.04)
  half_width = 0.4 * along.sqrt() * (1 - along).pow(0.85) + 0.0001
  across = abs(upright.x + ripple) / half_width

  // Unburned vapor makes a dark cone around the wick, under the bright soot.
  cone = smoothstep(0.7, 1.5, vec2(upright.x / 0.085, (along - 0.08) / 0.2).length())
  soot = smoothstep(0.04, 0.36, along) * (0.12 + cone * 0.88)
  core = smoothstep(1, 0.25, across) * smoothstep(1, 0.5, along)
  blue = rgb(0.1, 0.28, 1.5) * (smoothstep(0.26, 0, along) * (0.2 + saturate(across).powi(2)))
  body = smoothstep(1.08, 0.8, across) * smoothstep(0.5, 0.49, abs(along - 0.5))
  light = rgb(2.4, 0.62, 0.08).mix(rgb(7, 4.8, 2), core) * soot + blue

  from_heart = (at - flame.heart()).length() / flame.height
  halo = firelight * (exp(-from_heart * 3.4) * 0.45 * smoothstep(1.5, 0.8, from_heart))
  (light * body + halo).with_alpha(body * 0.6)
}
