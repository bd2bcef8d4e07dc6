// Everything that's drawn as a line with round ends: wicks, the tools and drops of wax.
import shading { Quad, Rgb, Rgba, Vec2, black, rgb, saturate, smoothstep, vec2, white }
import ../rules/blend { Blend, Dye }
import ../rules/body { Body }
import ../rules/flow
import ../rules/grid
import ../rules/spoon { Spoon }
import ../rules/wax { full, spoonful }
import ../rules/wick { Wick }
import ./colors { firelight }
import ./lighting { Light }

const cotton = rgb(0.8, 0.72, 0.58)
const soot = rgb(0.02, 0.014, 0.012)
const pine = rgb(0.7, 0.45, 0.2)
const copper = rgb(0.75, 0.3, 0.15)
const silver = rgb(0.7, 0.74, 0.8)
const ember = rgb(3, 0.5, 0.05)

const bowl_radius: F32 = 5.5

// What's more than `cut` from its middle in the direction `up` is left out. Most strokes are whole.
pub data Stroke {
  from: Vec2,
  to: Vec2,
  radius: F32,
  color: Rgb,
  glow: Rgb = black,
  gloss: F32 = 0,
  up: Vec2 = vec2(0, 0),
  cut: F32 = 1,
}

pub fn Stroke.quad(self) -> Quad { Quad.stroke(@from, @to, @radius + 0.3) }

pub fn Stroke.color_at(self, at: Vec2, light: Light) -> Rgba {
  along = saturate((at - @from).dot(@to - @from) / max((@to - @from).length_squared(), 0.0001))
  offset = (at - @from.mix(@to, along)) / @radius
  lit = @color * (light.ambient + firelight * light.scattered)
    * (1.1 - saturate(offset.length_squared()) * 0.5)
  glint = smoothstep(0.45, 0.1, (offset - vec2(-0.25, 0.4)).length()) * @gloss
  outside = max((offset.length() - 1) * @radius, offset.dot(@up) * @radius - @cut)
  (lit + @glow + firelight * glint).with_alpha(smoothstep(0.12, -0.12, outside))
}

// A wick is a twist of cotton where it's in the wax. Above that it chars and curls once it's lit.
pub fn of_wick(wick: Wick) -> List<Stroke> {
  radius = wick.thickness.radius
  bare_from = if wick.state == :unlit { wick.tip } else { min(wick.level + 0.8, wick.tip - 3) }
  slant = vec2(0.4, 0.7) * radius
  var strokes = List<Stroke>(), height = radius
  while height < bare_from {
    at = wick.point_at(height)
    strokes.push(Stroke { from: at - slant, to: at + slant, radius: radius * 0.7, color: cotton })
    height += radius * 1.5
  }

  if wick.state == :unlit { return strokes }
  bend = wick.point_at((bare_from + wick.tip) / 2)
  end = wick.point_at(wick.tip) + vec2(0.9, -0.5)
  strokes.push(Stroke {
    from: wick.point_at(bare_from),
    to: bend,
    radius: radius * 0.8,
    color: soot,
  })

  strokes.push(Stroke { from: bend, to: end, radius: radius * 0.75, color: soot })
  if wick.state == :burning {
    strokes.push(Stroke {
      from: end,
      to: end + 0.2,
      radius: radius * 0.7,
      color: soot,
      glow: ember,
    })
  }

  strokes
}

// A running drop is smaller than a cell, so the cutaway alone would smooth it away.
pub fn of_drops(body: Body) -> List<Stroke> {
  var strokes = List<Stroke>()
  for cell in 0..grid.cell_count {
    if body.wax.liquid(cell) < full / 8 or flow.is_resting(body, cell) { continue }
    held = body.wax.places[cell]
    (at, color) = (grid.center_of(cell), colors.mixed(held.solid, held.liquid))
    radius = 0.3 + 0.7 * F32(body.fullness(cell)).sqrt()
    strokes.push(Stroke {
      from: at,
      to: at + vec2(0, 0.7),
      radius,
      color,
      glow: color * 0.3,
      gloss: 0.5,
    })
  }

  strokes
}

pub fn of_match(head: Vec2) -> List<Stroke> {
  [
    Stroke { from: head, to: head + vec2(28, 12), radius: 0.8, color: pine },
    Stroke { from: head, to: head + vec2(2.1, 0.9), radius: 1.3, color: soot, glow: ember * 0.2 },
  ]
}

pub fn of_ladle(spout: Vec2, dye: Dye) -> List<Stroke> {
  (bowl, wax) = (spout + vec2(4, 5), colors.color_of(dye))
  [
    Stroke { from: bowl, to: bowl + vec2(28, 18), radius: 0.9, color: copper },
    Stroke { from: bowl, to: bowl + vec2(2, -0.5), radius: 5, color: copper, gloss: 0.2 },
    Stroke {
      from: spout + vec2(0, 1.5),
      to: bowl + vec2(-2, 3.5),
      radius: 1.6,
      color: wax,
      glow: wax * 0.4,
    },
  ]
}

// A spoon is cut in half as the candle is, and the depth of its wax shows how full it is. To tip it
// out, it leans until that wax is level with its lip, which is at the spout.
pub fn of_spoon(spoon: Spoon, wax: Blend) -> List<Stroke> {
  // The bowl is round, so its first drops rise the fastest. This is how much of its depth is left.
  unfilled = 1 - (F32(wax.total) / spoonful).pow(0.72)
  (center, across) = match spoon {
    :held(hand) => (hand + vec2(0, bowl_radius / 2), vec2(1, 0))
    :tipped(spout) => {
      leaning = vec2((1 - unfilled * unfilled).sqrt(), unfilled)
      (grid.center_of(spout) + leaning * bowl_radius, leaning)
    }
  }

  (up, neck) = (vec2(-across.y, across.x), center + across * (bowl_radius + 0.4))
  hollow = Stroke { from: center, to: center, radius: bowl_radius, color: soot, up, cut: 0 }
  var strokes: List<Stroke> = [
    Stroke {
      from: neck,
      to: neck + across * 26 + up * 12,
      radius: 0.8,
      color: silver,
      glow: silver * 0.1,
    },
    Stroke { ..hollow, radius: bowl_radius + 0.9, color: silver, glow: silver * 0.1 },
    hollow,
  ]

  if wax.total > 0 {
    color = colors.mixed(Blend(), wax)
    strokes.push(Stroke {
      ..hollow,
      color: color * 0.5,
      glow: color * 0.6,
      up: vec2(0, 1),
      cut: -unfilled * bowl_radius,
    })
  }

  strokes
}

// It's white with a dark edge, so that it shows on any wax.
pub fn of_crosshair(at: Vec2) -> List<Stroke> {
  arms = [vec2(4, 0), vec2(0, 4)]
  arms.map(arm => Stroke { from: at - arm, to: at + arm, radius: 0.8, color: black })
    + arms.map(arm => Stroke {
      from: at - arm,
      to: at + arm,
      radius: 0.4,
      color: black,
      glow: white,
    })
}

// The stream that fills a mold has the color of the layer that it has reached.
pub fn of_pour(body: Body, level: grid.Row) -> List<Stroke> {
  cell = grid.cell(grid.middle, level)
  if body.wax.amount(cell) == 0 { return [] }
  held = body.wax.places[cell]
  (at, color) = (grid.center_of(cell), colors.mixed(held.solid, held.liquid))
  [Stroke { from: at + vec2(4, -1), to: at + vec2(4, 300), radius: 1.6, color, glow: color * 0.6 }]
}
