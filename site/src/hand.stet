// The person's hand on the picture. Whichever pointer presses first has it until it lets go, and
// the keyboard counts as one.
import shading { Vec2, vec2 }
import ./controls
import ./design
import ./picture/scene
import ./rules/grid

type Holder = pointer(id: Int) | keyboard

data Grip { holder: Holder, at: Vec2 }

var grip: Grip? = none
var aim = grid.center_of(grid.cell(grid.middle, 100))
var is_using_keys = false

// Where the spoon has been carried to, until the candle is told.
var spoon_move: Vec2? = none

pub live pressed_at = @grip?.at

// Where the keyboard's hand is, while that's in use.
pub live crosshair: Vec2? = if @is_using_keys { @aim } else { none }

fn press(holder: Holder, at: Vec2) {
  if @grip is some(held) and held.holder != holder { return }
  hold(holder, none, at)
}

fn drag(holder: Holder, at: Vec2) {
  if @grip?.holder == holder { hold(holder, @grip?.at, at) }
}

fn hold(holder: Holder, last: Vec2?, at: Vec2) {
  design.touch(last, at, controls.settings.tool, controls.settings.dye)
  if controls.settings.tool == :spoon { @spoon_move = at }
  @grip = Grip { holder, at }
}

pub fn take_spoon_move() -> Vec2? { @spoon_move.take() }

fn release(holder: Holder) {
  if @grip?.holder != holder { return }
  design.end_stroke()
  @grip = none
}

pub fn press_pointer(event: PointerEvent) {
  if event.button != 0 { return }
  put_keys_away()
  press(:pointer(event.id), place_of(event))
}

pub fn move_pointer(event: PointerEvent) { drag(:pointer(event.id), place_of(event)) }

pub fn lift_pointer(event: PointerEvent) { release(:pointer(event.id)) }

// Where a pointer is in the room, in millimeters.
fn place_of(event: PointerEvent) -> Vec2 {
  size = vec2(F32(max(event.width, 1.0)), F32(max(event.height, 1.0)))
  view = scene.camera(size.x / size.y)
  view.top_left + vec2(F32(event.x), F32(event.y)) / size * view.size
}

pub fn press_key(event: KeyEvent) {
  if event.ctrl or event.alt or event.meta { return }
  stride: F32 = if event.shift { 10 } else { 1 }
  match event.key {
    "ArrowLeft" => move_aim(vec2(-stride, 0))
    "ArrowRight" => move_aim(vec2(stride, 0))
    "ArrowDown" => move_aim(vec2(0, -stride))
    "ArrowUp" => move_aim(vec2(0, stride))
    " " => if not event.repeat { press(:keyboard, @aim) }
    else => return
  }

  @is_using_keys = true
  event.prevent_default()
}

fn move_aim(offset: Vec2) {
  to = @aim + offset
  @aim = vec2(to.x.clamp(0.5, F32(grid.width) - 0.5), to.y.clamp(0.5, F32(grid.height) - 0.5))
  drag(:keyboard, @aim)
}

// The Tab that brings the focus to the picture is let go of there.
pub fn lift_key(event: KeyEvent) {
  if event.key == "Tab" { @is_using_keys = true }
  if event.key == " " { release(:keyboard) }
}

// A key that's let go of somewhere else is never reported.
pub fn put_keys_away() {
  release(:keyboard)
  @is_using_keys = false
}
