// The workshop behind the candle: a plaster wall, a window on the night, a bench and a brass tray.
import shading { Rgb, Vec2, abs, exp, floor, fract, noise, rgb, saturate, sin, smoothstep, vec2 }
import ../rules/grid
import ./colors { firelight }
import ./lighting { Light }

// The height at which the bench meets the wall.
const bench_back: F32 = 13
const window_center = vec2(-2, 100)
const window_reach = vec2(27, 44)
const moonlight = rgb(0.3, 0.45, 0.9)

pub fn color_at(at: Vec2, light: Light, draft: F32, time: F32) -> Rgb {
  glow = light.ambient * rgb(0.08, 0.16, 0.34)
    + firelight * (light.scattered * 0.85 + light.unblocked * 0.2)
  if at.y > bench_back {
    return add_curtain(add_window(wall(at) * glow, at, glow), at, glow, draft, time)
  }

  from_above = light.ambient * 0.25 + firelight * (light.scattered * 2.2 + light.unblocked * 0.9)
  add_tray(bench(at) * from_above, at, from_above)
}

fn wall(at: Vec2) -> Rgb {
  plaster = noise(at * 0.05) * 0.5 + noise(at * 0.21) * 0.3 + noise(at * 1.1) * 0.2
  rgb(0.13, 0.075, 0.06) * (0.8 + plaster * 0.4)
    * (0.6 + 0.4 * smoothstep(0, 16, at.y - bench_back))
}

fn bench(at: Vec2) -> Rgb {
  distance = 90 / (70 - at.y)
  on_top = vec2((at.x - grid.middle) * distance, distance * 150)
  plank = on_top.y / 34
  grain = noise(vec2(on_top.x * 0.02 + floor(plank) * 9, on_top.y * 0.5 + noise(on_top * 0.03) * 5))
  seam = smoothstep(0, 0.05, fract(plank)) * smoothstep(1, 0.97, fract(plank))
  rgb(0.17, 0.07, 0.03).mix(rgb(0.32, 0.16, 0.07), grain) * (0.35 + seam * 0.65)
}

fn add_tray(behind: Rgb, at: Vec2, light: Rgb) -> Rgb {
  offset = (at - vec2(90.5, 0)) / vec2(99, 9.5)
  (radius, underside) = (offset.length(), (offset + vec2(0, 0.26)).length())
  sheen = 0.55 + 0.45 * sin(offset.x * 7 + 1).powi(2)
  rim = smoothstep(0.9, 0.95, radius)
  brass = rgb(0.8, 0.5, 0.17) * light * sheen
  face = brass * (0.55 + rim * 1.1 + noise(vec2(radius * 50, 0)) * 0.15)
  shadowed = behind * (0.3 + 0.7 * smoothstep(0.95, 1.2, (offset + vec2(0, 0.4)).length()))
  shadowed.mix(brass * 0.3, smoothstep(1, 0.99, underside)).mix(face, smoothstep(1, 0.99, radius))
}

fn add_window(behind: Rgb, at: Vec2, light: Rgb) -> Rgb {
  offset = at - window_center
  outside = max(abs(offset.x) - window_reach.x, abs(offset.y) - window_reach.y)
  if outside > 4 { return behind }

  from_bar = min(abs(offset.x), abs(abs(offset.y) - window_reach.y / 3))
  glass = smoothstep(0, -0.3, outside) * smoothstep(0.7, 1, from_bar)
  frame = rgb(0.1, 0.055, 0.035) * light + moonlight * (0.02 * smoothstep(1.2, 0, abs(outside)))
  behind.mix(frame, smoothstep(3.6, 3.3, outside)).mix(night_sky(offset), glass)
}

fn night_sky(at: Vec2) -> Rgb {
  from_moon = (at - vec2(13, 28)).length()
  moon = smoothstep(5.2, 4.8, from_moon) * (0.75 - noise(at * 0.45) * 0.3)
  stars = smoothstep(0.82, 0.98, noise(at * 1.3) * noise(at * 0.9 + 40))
  sky = moonlight * (0.045 - at.y * 0.0006 + exp(-from_moon * 0.12) * 0.2)
  hill = smoothstep(0.3, 0, at.y + 34 - noise(vec2(at.x * 0.05, 3)) * 14 - noise(at * 0.7) * 1.5)
  (sky + rgb(0.85, 0.9, 1) * (moon + stars * 0.6)).mix(moonlight * 0.012, hill)
}

// The curtain billows with the draft, so that a person can see which way it blows.
fn add_curtain(behind: Rgb, at: Vec2, light: Rgb, draft: F32, time: F32) -> Rgb {
  offset = at - window_center - vec2(-22, 52)
  drop = saturate(-offset.y / 112)
  flutter = sin(time * 1.9 - drop * 6) * (0.8 + abs(draft) * 4)
  across = (offset.x - (draft * 30 * drop + flutter) * drop) / (13 + drop * 4)
  folds = 0.5 + 0.5 * sin(across * 13 + noise(vec2(across * 2, drop * 2 - time * 0.3)) * 4)
  hem = -110 + folds * 1.5 + abs(draft) * 9
  cloth = smoothstep(1, 0.97, abs(across)) * smoothstep(0, -0.4, offset.y)
    * smoothstep(hem, hem + 0.4, offset.y)
  behind.mix((light * 0.5 + moonlight * 0.05) * (0.5 + folds * 0.7), cloth * (0.45 + folds * 0.3))
}
