// Everything that's drawn as a line with round ends: wicks, the tools and drops of wax.
import shading { Quad, Rgb, Rgba, Vec2, black, rgb, saturate, smoothstep, vec2, white }
import ../rules/blend { Dye }
import ../rules/body { Body }
import ../rules/flow
import ../rules/grid
import ../rules/wax { full }
import ../rules/wick { Wick }
import ./colors { firelight }
import ./lighting { Light }

const cotton = rgb(0.8, 0.72, 0.58)
const soot = rgb(0.02, 0.014, 0.012)
const pine = rgb(0.7, 0.45, 0.2)
const copper = rgb(0.75, 0.3, 0.15)
const ember = rgb(3, 0.5, 0.05)

pub data Stroke { from: Vec2, to: Vec2, radius: F32, color: Rgb, glow: Rgb = black, gloss: F32 = 0 }

pub fn Stroke.quad(self) -> Quad { Quad.stroke(@from, @to, @radius + 0.3) }

pub fn Stroke.color_at(self, at: Vec2, light: Light) -> Rgba {
  along = saturate((at - @from).dot(@to - @from) / max((@to - @from).length_squared(), 0.0001))
  offset = (at - @from.mix(@to, along)) / @radius
  lit = @color * (light.ambient + firelight * light.scattered)
    * (1.1 - saturate(offset.length_squared()) * 0.5)
  glint = smoothstep(0.45, 0.1, (offset - vec2(-0.25, 0.4)).length()) * @gloss
  (lit + @glow + firelight * glint).with_alpha(
    smoothstep(0.12, -0.12, (offset.length() - 1) * @radius)
  )
}

// A wick is a twist of cotton where it's in the wax. Above that it chars and curls once it's lit.
pub fn of_wick(wick: Wick) -> List<Stroke> {
  radius = wick.thickness.radius
  bare_from = if wick.state == :unlit { wick.tip } else { min(wick.level + 0.8, wick.tip - 3) }
  slant = vec2(0.4, 0.7) * radius
  var strokes = List<Stroke>(), height = radius
  while height < bare_from {
    at = wick.point_at(height)
    strokes.push(Stroke { from: at - slant, to: at + slant, radius: radius * 0.7, color: cotton })
    height += radius * 1.5
  }

  if wick.state == :unlit { return strokes }
  bend = wick.point_at((bare_from + wick.tip) / 2)
  end = wick.point_at(wick.tip) + vec2(0.9, -0.5)
  strokes.push(Stroke {
    from: wick.point_at(bare_from),
    to: bend,
    radius: radius * 0.8,
    color: soot,
  })

  strokes.push(Stroke { from: bend, to: end, radius: radius * 0.75, color: soot })
  if wick.state == :burning {
    strokes.push(Stroke {
      from: end,
      to: end + 0.2,
      radius: radius * 0.7,
      color: soot,
      glow: ember,
    })
  }

  strokes
}

// A running drop is smaller than a cell, so the cutaway alone would smooth it away.
pub fn of_drops(body: Body) -> List<Stroke> {
  var strokes = List<Stroke>()
  for cell in 0..grid.cell_count {
    if body.wax.liquid(cell) < full / 8 or flow.is_resting(body, cell) { continue }
    held = body.wax.places[cell]
    (at, color) = (grid.center_of(cell), colors.mixed(held.solid, held.liquid))
    radius = 0.3 + 0.7 * F32(body.fullness(cell)).sqrt()
    strokes.push(Stroke {
      from: at,
      to: at + vec2(0, 0.7),
      radius,
      color,
      glow: color * 0.3,
      gloss: 0.5,
    })
  }

  strokes
}

pub fn of_match(head: Vec2) -> List<Stroke> {
  [
    Stroke { from: head, to: head + vec2(28, 12), radius: 0.8, color: pine },
    Stroke { from: head, to: head + vec2(2.1, 0.9), radius: 1.3, color: soot, glow: ember * 0.2 },
  ]
}

pub fn of_ladle(spout: Vec2, dye: Dye) -> List<Stroke> {
  (bowl, wax) = (spout + vec2(4, 5), colors.color_of(dye))
  [
    Stroke { from: bowl, to: bowl + vec2(28, 18), radius: 0.9, color: copper },
    Stroke { from: bowl, to: bowl + vec2(2, -0.5), radius: 5, color: copper, gloss: 0.2 },
    Stroke {
      from: spout + vec2(0, 1.5),
      to: bowl + vec2(-2, 3.5),
      radius: 1.6,
      color: wax,
      glow: wax * 0.4,
    },
  ]
}

// It's white with a dark edge, so that it shows on any wax.
pub fn of_crosshair(at: Vec2) -> List<Stroke> {
  arms = [vec2(4, 0), vec2(0, 4)]
  arms.map(arm => Stroke { from: at - arm, to: at + arm, radius: 0.8, color: black })
    + arms.map(arm => Stroke {
      from: at - arm,
      to: at + arm,
      radius: 0.4,
      color: black,
      glow: white,
    })
}

// The stream that fills a mold has the color of the layer that it has reached.
pub fn of_pour(body: Body, level: grid.Row) -> List<Stroke> {
  cell = grid.cell(grid.middle, level)
  if body.wax.amount(cell) == 0 { return [] }
  held = body.wax.places[cell]
  (at, color) = (grid.center_of(cell), colors.mixed(held.solid, held.liquid))
  [Stroke { from: at + vec2(4, -1), to: at + vec2(4, 300), radius: 1.6, color, glow: color * 0.6 }]
}
