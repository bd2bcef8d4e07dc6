import shading { Rgb, rgb, vec2 }
import test_tabs { BrowserTab, css, open_blank_tab, wait }

with test_tabs

// Drawing is slow in a test, so it's off except for a look.
fn open_studio(width: Int = 900, height: Int = 440) -> BrowserTab {
  tab = open_blank_tab()
  tab.add_gpu()
  tab.resize(width, height)
  tab.visit("/")
  look(tab)
  tab
}

fn look(tab: BrowserTab) {
  tab.set_gpu_drawing(true)
  wait(50ms)
}

fn let_burn(tab: BrowserTab, time: Duration) {
  tab.set_gpu_drawing(false)
  wait(time)
  look(tab)
}

// The canvas's pixel for a place that's given in millimeters.
fn pixel_for(tab: BrowserTab, x: F32, y: F32) -> (F64, F64) {
  box = tab.bounding_box(css("canvas"))
  view = scene.camera(F32(box.width / box.height))
  uv = (vec2(x, y) - view.top_left) / view.size
  (F64(uv.x) * box.width, F64(uv.y) * box.height)
}

fn seen_at(tab: BrowserTab, x: F32, y: F32) -> Rgb {
  (across, down) = pixel_for(tab, x, y)
  color = tab.color_at(css("canvas"), across, down)
  rgb(F32(color.r), F32(color.g), F32(color.b))
}

fn is_flame(color: Rgb) -> Bool { color.r > 245 and color.g > 240 and color.b > 200 }

fn is_blue(color: Rgb) -> Bool { color.b > 110 and color.b > 1.8 * color.r }

fn is_red(color: Rgb) -> Bool { color.r > 110 and color.r > 2 * color.g }

test "the first screen has a lit candle with its layers and its wick, by a window" {
  set_time_limit(120s)
  tab = open_studio()
  expect is_blue(seen_at(tab, 80, 5)) and is_red(seen_at(tab, 80, 27))
  expect not is_red(seen_at(tab, 62, 27)) and not is_red(seen_at(tab, 90.5, 27))
  expect is_flame(seen_at(tab, 90.5, 112)) and not is_flame(seen_at(tab, 102, 112))
  expect seen_at(tab, 11, 128).b > 150
}
