// The person's hand on the picture. Whichever pointer presses first has it until it lets go.
import shading { Vec2, vec2 }
import ./controls
import ./design
import ./picture/scene
import ./studio { Hand }

data Grip { pointer: Int, at: Vec2 }

var grip: Grip? = none

pub live current = @grip.map(held => Hand { at: held.at, is_pressed: true })

pub fn press(event: PointerEvent) {
  if event.button != 0 or (@grip is some(held) and held.pointer != event.id) { return }
  hold(event, none)
}

pub fn drag(event: PointerEvent) {
  if @grip?.pointer == event.id { hold(event, @grip?.at) }
}

pub fn release(event: PointerEvent) {
  if @grip?.pointer != event.id { return }
  design.end_stroke()
  @grip = none
}

fn hold(event: PointerEvent, last: Vec2?) {
  at = place_of(event)
  design.touch(last, at, controls.settings.tool, controls.settings.dye)
  @grip = Grip { pointer: event.id, at }
}

// Where a pointer is in the room, in millimeters.
fn place_of(event: PointerEvent) -> Vec2 {
  size = vec2(F32(max(event.width, 1.0)), F32(max(event.height, 1.0)))
  view = scene.camera(size.x / size.y)
  view.top_left + vec2(F32(event.x), F32(event.y)) / size * view.size
}
