// The ways to work the page, and to read it, that several subjects' tests share.
import shading { Rgb, Vec2, rgb, vec2 }
import test_tabs { BrowserTab, becomes_true, css, open_blank_tab, wait }
import ../picture/scene

// Opening the page.

// Drawing is slow in a test, so it's off except for a look.
pub fn open_studio(width: Int = 1000, height: Int = 560) -> BrowserTab {
  tab = open_blank_tab()
  tab.add_gpu()
  tab.resize(width, height)
  tab.visit("/")
  look(tab)
  tab
}

// With no GPU the page is much quicker to test, and its table still tells what a design holds.
pub fn open_design() -> BrowserTab {
  tab = open_blank_tab()
  tab.resize(1000, 700)
  tab.visit("/")
  tab.click("Design")
  tab
}

// The draft is set on the Burn tab, which would pour a design that had been changed.
pub fn open_in_draft(percent: Int) -> BrowserTab {
  tab = open_design()
  tab.click("Burn")
  tab.type("Draft", "{percent}")
  tab.click("Design")
  tab
}

pub fn look(tab: BrowserTab) {
  tab.set_gpu_drawing(true)
  wait(50ms)
}

pub fn let_burn(tab: BrowserTab, time: Duration) {
  tab.set_gpu_drawing(false)
  wait(time)
  look(tab)
}

// Reading the picture.

// The canvas's pixel for a place that's given in millimeters.
pub fn pixel_for(tab: BrowserTab, x: F32, y: F32) -> (F64, F64) {
  box = tab.bounding_box(css("canvas"))
  view = scene.camera(F32(box.width / box.height))
  uv = (vec2(x, y) - view.top_left) / view.size
  (F64(uv.x) * box.width, F64(uv.y) * box.height)
}

pub fn seen_at(tab: BrowserTab, x: F32, y: F32) -> Rgb {
  (across, down) = pixel_for(tab, x, y)
  color = tab.color_at(css("canvas"), across, down)
  rgb(F32(color.r), F32(color.g), F32(color.b))
}

pub fn is_flame(color: Rgb) -> Bool { color.r > 245 and color.g > 240 and color.b > 200 }

pub fn is_blue(color: Rgb) -> Bool { color.b > 110 and color.b > 1.8 * color.r }

pub fn is_green(color: Rgb) -> Bool { color.g > 110 and color.g > 1.4 * color.r }

pub fn is_red(color: Rgb) -> Bool { color.r > 110 and color.r > 2 * color.g }

// Reading the panel.

// The columns of the table of wax, in order.
pub type Heading = color | solid | liquid | burned | poured

// The figures under a heading, one for each color that was poured.
pub fn table_column(tab: BrowserTab, heading: Heading) -> List<Int> {
  rows = tab.texts(css("tbody td")).chunks(Heading.all.size)
  rows.map(row => row[Int(heading)].to_int() else panic("not a number"))
}

pub fn report_on(tab: BrowserTab) -> List<Text> { tab.texts(css(".report dd")) }

pub fn wick_sizes(tab: BrowserTab) -> List<Text> {
  tab.texts(css(".readout li")).map(news => news.cut(' ').0)
}

// Pours the design, to read how much of each color it has and which wicks.
pub fn contents_of_design(tab: BrowserTab) -> (List<Int>, List<Text>) {
  tab.click("Pour and light")
  wait(300ms)
  contents = (table_column(tab, :poured), tab.texts(css(".readout li")))
  tab.click("Design")
  contents
}

// Each row of the log, without its buttons. This leaves the Trials tab open.
pub fn log_in(tab: BrowserTab) -> List<Text> {
  tab.click("Trials")
  wait(100ms)
  rows = tab.texts(css(".trials tbody tr:has(button)"))
  rows.map(row => row.replace("Use this design", "").replace("Delete", "").trim())
}

// Using a tool by pointer, by finger and by keyboard.

pub fn move_to(tab: BrowserTab, x: F32, y: F32) {
  (across, down) = pixel_for(tab, x, y)
  tab.point_at(css("canvas"), across, down)
}

pub fn hold(tab: BrowserTab, x: F32, y: F32) {
  move_to(tab, x, y)
  tab.pointer_down()
}

pub fn use_tool(tab: BrowserTab, tool: Str, x: F32, y: F32) {
  tab.click(tool)
  hold(tab, x, y)
  tab.pointer_up()
}

// Drags the pointer in a straight line, which the page hears of in this many moves.
pub fn stroke(tab: BrowserTab, from: Vec2, to: Vec2, moves: Int) {
  hold(tab, from.x, from.y)
  for move in 1..=moves {
    at = from.mix(to, F32(move) / F32(moves))
    move_to(tab, at.x, at.y)
  }

  tab.pointer_up()
}

// Five upright strokes of the brush take in all of its width. Its wick is left standing.
pub fn carve_pillar_away(tab: BrowserTab) {
  tab.click("Carve")
  for x in 70..=110 by 10 { stroke(tab, vec2(F32(x), 0), vec2(F32(x), 100), 1) }
}

pub fn put_finger(tab: BrowserTab, finger: Int, x: F32, y: F32) {
  (across, down) = pixel_for(tab, x, y)
  tab.finger_down(css("canvas"), across, down, finger: finger)
}

pub fn slide_finger(tab: BrowserTab, finger: Int, x: F32, y: F32) {
  (across, down) = pixel_for(tab, x, y)
  tab.finger_move(css("canvas"), across, down, finger: finger)
}

// Tabs to the picture, and moves the hand by whole millimeters from where it starts.
pub fn aim_by_keys(tab: BrowserTab, across: Int, up: Int) {
  tab.focus(css("[role=tab][aria-selected=true]"))
  tab.press("shift+tab")
  expect tab.is_focused(css("canvas"))
  move_by_keys(tab, across, up)
}

pub fn move_by_keys(tab: BrowserTab, across: Int, up: Int) {
  for (distance, key) in [(across, "right"), (-across, "left"), (up, "up"), (-up, "down")] {
    if distance <= 0 { continue }
    for _ in 0..distance / 10 { tab.press("shift+{key}") }
    for _ in 0..distance % 10 { tab.press(key) }
  }
}

// Pouring and burning.

pub fn pour_again(tab: BrowserTab) {
  for label in ["Design", "Pour and light"] { tab.click(label) }
}

pub fn burn_until(tab: BrowserTab, time: Str) {
  expect becomes_true(2m, () => report_on(tab)[0] == time)
}

pub fn burn_until_out(tab: BrowserTab) {
  tab.click("8×")
  expect becomes_true(10s, () => tab.has_text(css(".readout"), " mm flame"))
  expect becomes_true(3m, () => not tab.has_text(css(".readout"), " mm flame"))
  tab.click("1×")
}

pub fn try_all_wicks(tab: BrowserTab) {
  tab.click("Trials")
  tab.click("Try all three wicks")
  expect becomes_true(1m, () => tab.is_enabled("Try all three wicks"))
}
