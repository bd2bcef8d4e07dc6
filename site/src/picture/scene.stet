// Draws a frame: the light, then the room and the candle, and last the glow around bright things.
import browser
import gpu
import graphics { Frame, RenderPass, Texture }
import shading { Camera2d, Rgb, Vec2, black, direction, exp, noise, rgb, transparent, vec2 }
import ../rules/flame { Flame }
import ../rules/wax { spoon_bowl }
import ../studio { Studio }
import ./cutaway { Cutaway }
import ./fire
import ./lighting { Lamp, LightMap, lamp_count }
import ./room
import ./smoke { Puff }
import ./strokes { Stroke }

const night = rgb(0.25, 0.25, 0.31)
const work_light = rgb(0.75, 0.68, 0.6)
const bloom_samples = 32
const golden_angle: F32 = 2.4

// The part of the room that a canvas shows, in millimeters. Its y runs up, as the grid's rows do.
pub fn camera(aspect: F32) -> Camera2d {
  height = max(168, 180 / aspect)
  size = vec2(height * aspect, -height)
  Camera2d { top_left: vec2(90.5, 67) - size / 2, size }
}

pub fn draw(studio: Studio, canvas: HTMLCanvasElement, has_work_light: Bool, crosshair: Vec2?) {
  ambient = if has_work_light { work_light } else { night }
  wax = Cutaway(studio.candle.body, studio.pour_level())
  flames = studio.flames().map(flame => fire.flickering(flame, studio.time()))
  var lamps = [Lamp {}; lamp_count]
  for k, flame in flames { lamps[k] = fire.lamp(flame) }

  var frame = Frame.new(canvas)
  view = camera(F32(frame.width) / F32(frame.height))
  traced = frame.render_to_texture(256, 192, transparent, (edit pass) => {
    pass.camera = view
    pass.fill_with_alpha(
      :replace,
      pixel => lighting.trace_lamps(lamps, wax.color, pixel.position_2d()),
    )
  })

  scene = frame.render_to_texture(frame.width, frame.height, transparent, (edit pass) => {
    pass.camera = view
    draw_solids(edit pass, studio, wax, LightMap { texture: traced, view, ambient }, crosshair)
    draw_smoke(edit pass, studio.smoke.puffs)
    draw_flames(edit pass, flames, studio.time())
  })

  bloom = frame.render_to_texture(192, 144, transparent, (edit pass) => {
    pass.fill(pixel => blurred_highlights(scene, pixel.uv, view))
  })

  frame.render_to_screen(black, (edit pass) => pass.fill(pixel => {
    develop((scene.sample(pixel.uv) + bloom.sample(pixel.uv)).rgb(), pixel.uv)
  }))
}

fn draw_solids(
  edit pass: RenderPass,
  studio: Studio,
  wax: Cutaway,
  lights: LightMap,
  crosshair: Vec2?,
) {
  // The curtain hangs at the tray's left end.
  (time, draft) = (studio.time(), studio.influence.draft.across(0))
  pass.fill(pixel => {
    (at, light) = (pixel.position_2d(), lights.at(pixel.position_2d()))
    cut_face = wax.color_at(at, light, time)
    room.color_at(at, light, draft, time).mix(cut_face.rgb(), cut_face.a)
  })

  pass.draw_quads(
    gpu.Buffer.of(strokes_in(studio, crosshair)),
    :alpha,
    stroke => stroke.quad(),
    (pixel, stroke) => {
      stroke.color_at(pixel.position_2d(), lights.at(pixel.position_2d()))
    },
  )
}

fn strokes_in(studio: Studio, crosshair: Vec2?) -> List<Stroke> {
  var all = studio.candle.wicks.flat_map(wick => strokes.of_wick(wick))
  all.append(strokes.of_drops(studio.candle.body))
  if studio.influence.match_at is some(head) { all.append(strokes.of_match(head)) }
  if studio.influence.ladle is some((spout, dye)) { all.append(strokes.of_ladle(spout, dye)) }
  if studio.pour_level() is some(level) { all.append(strokes.of_pour(studio.candle.body, level)) }
  if crosshair is some(at) { all.append(strokes.of_crosshair(at)) }

  // The crosshair would hide what's in the spoon.
  if studio.influence.spoon is some(spoon) {
    all.append(strokes.of_spoon(spoon, studio.candle.body.wax.places[spoon_bowl].liquid))
  }

  all
}

fn draw_smoke(edit pass: RenderPass, puffs: [Puff]) {
  pass.draw_quads(
    gpu.Buffer.of(puffs),
    :alpha,
    puff => puff.quad(),
    (pixel, puff) => puff.color_at(pixel.uv),
  )
}

fn draw_flames(edit pass: RenderPass, flames: [Flame], time: F32) {
  pass.draw_quads(
    gpu.Buffer.of(flames),
    :premultiplied,
    flame => fire.quad(flame),
    (pixel, flame) => { fire.color_at(flame, pixel.position_2d(), time) },
  )
}

fn blurred_highlights(scene: Texture, uv: Vec2, view: Camera2d) -> Rgb {
  var sum = black
  for k in 0..bloom_samples {
    offset = direction(F32(k) * golden_angle) * (F32(k) / bloom_samples * 7)
    sum += (scene.sample(uv + offset / view.size).rgb() - 1).max(black)
  }

  sum * (0.16 / bloom_samples)
}

// Darkens the corners, eases bright colors toward white, and adds a grain that hides banding.
fn develop(light: Rgb, uv: Vec2) -> Rgb {
  exposure = 1.6 - (uv - 0.5).length_squared() * 1.3 + noise(uv * 900) * 0.06
  light.map(amount => 1 - exp(-amount * exposure))
}
