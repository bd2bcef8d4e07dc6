import json
import shading { vec2 }
import test_tabs { BrowserTab, becomes_true, css, wait }
import ./rules/mold { Mold }
import ./tests/page_helpers {
  burn_until, burn_until_out, carve_pillar_away, hold, log_in, open_design, open_in_draft,
  pour_again, report_on, stroke, table_column, try_all_wicks, use_tool, wick_sizes,
}

with test_tabs

fn click_in_row(tab: BrowserTab, row: Int, label: Str) {
  tab.click(css(".trials tbody tr:nth-child({row}) button", text: label))
}

test "a new pour logs a trial as stopped, but only once it has had a flame" {
  set_time_limit(480s)
  tab = open_design()
  tab.click("Pour and light")
  wait(500ms)
  pour_again(tab)
  expect log_in(tab).is_empty() and tab.has_text(css(".trials"), "No trials yet.")

  tab.click("Burn")
  burn_until(tab, "1:00")
  tab.click("Pause")
  wait(300ms)
  entry = "Thick, burning 20% to the right {report_on(tab).join(" ")} stopped"
  pour_again(tab)
  wait(4s)
  expect log_in(tab) == [entry]
  tab.click("Burn")
  tab.reload()
  expect log_in(tab) == [entry]
}

test "a pour with no wick, or with no wax, isn't logged and can't have a wick test" {
  set_time_limit(480s)
  tab = open_design()
  use_tool(tab, "Wick", 90, 40)
  tab.click("Pour and light")
  wait(5s)
  expect log_in(tab).is_empty() and tab.is_disabled("Try all three wicks")
  for label in ["Design", "Undo"] { tab.click(label) }
  carve_pillar_away(tab)
  tab.click("Pour and light")
  wait(5s)
  pour_again(tab)
  expect log_in(tab).is_empty() and tab.is_disabled("Try all three wicks")
}

// Leaves only the pillar's bottom 2 mm, which a thick wick soon burns through.
fn carve_to_stub(tab: BrowserTab) {
  tab.click("Carve")
  for y in 8..=98 by 10 { stroke(tab, vec2(60, F32(y)), vec2(120, F32(y)), 1) }
}

fn relight(tab: BrowserTab) {
  for (tool, height) in [("Ladle", 30), ("Match", 8)] {
    tab.click(tool)
    hold(tab, 90.5, F32(height))
    wait(3s)
    tab.pointer_up()
  }

  expect tab.has_text(css(".readout"), " mm flame")
}

test "a relit trial brings its one entry up to date, unless that has been deleted" {
  set_time_limit(480s)
  tab = open_design()
  carve_to_stub(tab)
  tab.click("Pour and light")
  burn_until_out(tab)
  first = report_on(tab)
  wait(3s)
  expect report_on(tab)[0] == first[0]
  expect log_in(tab) == ["Thick, starved 20% to the right {first.join(" ")}"]

  tab.click("Burn")
  relight(tab)
  burn_until_out(tab)
  second = report_on(tab)
  expect second[0] > first[0]
  expect log_in(tab) == ["Thick, starved 20% to the right {second.join(" ")} by hand"]

  tab.click("Delete")
  tab.click("Burn")
  relight(tab)
  pour_again(tab)
  expect log_in(tab).is_empty()
}

// Pours the design, lets it burn until this many seconds, and stops it by pouring again.
fn log_stopped(tab: BrowserTab, seconds: Int) {
  pour_again(tab)
  wait(300ms)
  burn_until(tab, "0:{seconds.zero_pad(2)}")
  pour_again(tab)
  tab.click("Design")
  wait(100ms)
}

test "the page says when there's no room for the log, and saves it once there is" {
  set_time_limit(480s)
  tab = open_design()
  tab.click("Thin")
  tab.set_storage_full(true)
  log_stopped(tab, 1)
  expect tab.has_text(css("aside"), "no room to save the log") and log_in(tab).size == 1
  expect tab.stored(:unsent, "design") is some(text) and text.contains("thin")

  tab.set_storage_full(false)
  log_stopped(tab, 2)
  expect not tab.has_text(css("aside"), "no room to save the log")
  tab.reload()
  expect log_in(tab).size == 2
}

test "the candle waits during Trials, whatever is touched there or designed in another tab" {
  set_time_limit(480s)
  (tab, other) = (open_design(), open_design())
  tab.click("Pour and light")
  burn_until(tab, "0:02")
  other.click("Orb")
  tab.click("Trials")
  hold(tab, 90, 40)
  wait(5s)
  tab.pointer_up()
  tab.click("Burn")
  wait(50ms)
  expect report_on(tab)[0] == "0:02" and table_column(tab, :poured).sum() == 4320

  pour_again(tab)
  expect log_in(tab).size == 1 and not log_in(tab)[0].contains("by hand")
}

test "an entry's design can be used, cell for cell, as one change that Undo takes back" {
  set_time_limit(480s)
  tab = open_design()
  tab.click("Trio")
  use_tool(tab, "Carve", 80, 48)
  use_tool(tab, "Dye", 80, 5)
  trio = tab.stored(:unsent, "design")
  log_stopped(tab, 1)
  for label in ["Thin", "Pillar", "Pour and light"] { tab.click(label) }
  wait(300ms)
  burn_until(tab, "0:03")
  pillar = tab.stored(:unsent, "design")

  expect log_in(tab)[0].starts_with("Thin, burning Medium, not lit Thick, not lit")
  expect tab.attribute(css(".thumbnail .dye-jade"), "d") is some(path)
    and path.starts_with("M19 128")
  expect tab.count(css(".thumbnail line")) == 3
  expect not tab.overflows_horizontally(css(".trials .data-table"))
  tab.press_in("Use this design", "enter")
  expect tab.stored(:unsent, "design") == trio and trio != pillar

  // Home goes from Trials to Design without passing Burn.
  tab.press_in("Trials", "home")
  tab.click("Undo")
  expect tab.stored(:unsent, "design") == pillar
  tab.click("Burn")
  wait(300ms)
  expect report_on(tab)[0] == "0:03"

  for label in ["Design", "Redo", "Trials", "Burn"] { tab.click(label) }
  wait(300ms)
  expect report_on(tab)[0] == "0:00" and tab.count(css(".readout li")) == 3

  // It's also poured if the person goes straight from its entry to the Burn tab.
  expect log_in(tab).size == 2
  click_in_row(tab, 1, "Use this design")
  tab.click("Burn")
  wait(300ms)
  expect tab.texts(css(".readout li")) == ["Thin wick: not lit"]
}

// The entries' pictures, from the top, by the outline of their lowest layer.
fn pictures_in(tab: BrowserTab) -> List<Text> {
  List.filled_by(log_in(tab).size, k => {
    tab.attribute(css(".trials tbody tr:nth-child({k + 1}) .dye-ocean"), "d")
      else panic("no picture")
  })
}

test "the latest 20 of the largest designs are saved, and two tabs share what each does to them" {
  set_time_limit(900s)
  first = open_design()
  for y in 5..=115 by 10 { stroke(first, vec2(5, F32(y)), vec2(175, F32(y)), 1) }
  var newest = List<Text>()
  for k in 0..21 {
    use_tool(first, "Carve", F32(10 + 7 * k), 4)
    log_stopped(first, 1)
    newest.insert(0, pictures_in(first)[0])
    first.click("Design")
  }

  expect Set.of(newest).size == 21 and pictures_in(first) == newest[..20]
  made = first.stored(:unsent, "design")
  first.reload()
  second = open_design()
  for tab in [first, second] {
    expect pictures_in(tab) == newest[..20] and tab.stored(:unsent, "design") == made
  }

  click_in_row(second, 3, "Delete")
  expect second.is_focused(css(".trials .data-table"))
  for label in ["Design", "Pillar"] { first.click(label) }
  log_stopped(first, 1)
  shown = pictures_in(first)
  expect shown[1..] == newest[..2] + newest[3..20] and not newest.has(shown[0])
  expect pictures_in(second) == shown
}

test "two tabs that log in the same frame both keep their entries" {
  set_time_limit(480s)
  (first, second) = (open_design(), open_design())
  for tab in [first, second] { tab.click("Pour and light") }
  wait(4s)
  for tab in [first, second] { pour_again(tab) }
  expect log_in(first).size == 2 and log_in(second) == log_in(first)
}

test "a wick test of the Pillar in still air logs thin, medium and thick, and none by hand" {
  set_time_limit(900s)
  tab = open_in_draft(0)
  try_all_wicks(tab)
  expect log_in(tab) == [
    "Thick, starved Still air 6:47 94% 5% 1% 1 mm",
    "Medium, starved Still air 12:26 98% 1% 1% 1 mm",
    "Thin, drowned Still air 4:57 15% 0% 85% 26 mm",
  ]
}

test "a wick test can be canceled, and leaves the design and the paused candle alone" {
  set_time_limit(900s)
  tab = open_in_draft(0)
  for label in ["Orb", "Pour and light"] { tab.click(label) }
  wait(300ms)
  burn_until(tab, "0:05")
  tab.click("Pause")
  wait(300ms)
  paused = tab.screen()

  tab.click("Trials")
  tab.press_in("Try all three wicks", "enter")
  expect tab.is_disabled("Try all three wicks") and tab.is_focused("Cancel")
  for label in ["Design", "Spruce"] { tab.click(label) }
  spruce = tab.stored(:unsent, "design")
  expect tab.is_visible("Trying the thin wick, 1 of 3")
  expect becomes_true(10s, () => tab.is_visible("Trying the medium wick, 2 of 3"))
  tab.click("Trials")
  tab.press_in("Cancel", "enter")
  expect tab.is_focused("Try all three wicks") and not tab.is_visible("Cancel")
  wait(10s)
  expect log_in(tab) == ["Thin, drowned Still air 4:54 11% 0% 89% 26 mm"]
  expect tab.name_of(css(".thumbnail")) == "A design that began as the Orb"
  expect tab.stored(:unsent, "design") == spruce

  for label in ["Design", "Undo", "Burn"] { tab.click(label) }
  wait(300ms)
  expect tab.screen() == paused
}

// The watched candle runs as JavaScript, and the unseen ones as Wasm.
test "a Taper that's watched, with pauses and changes of speed, has the wick test's report" {
  set_time_limit(1200s)
  tab = open_in_draft(60)
  for label in ["Taper", "Thin", "Pour and light"] { tab.click(label) }
  for speed in ["1×", "3×", "8×"] {
    tab.click(speed)
    wait(3s)
  }

  tab.click("Pause")
  hold(tab, 160, 100)
  wait(1s)
  tab.pointer_up()
  for percent in ["-30", "60"] {
    tab.type("Draft", percent)
    wait(1s)
  }

  for label in ["3×", "Design", "Trials", "Try all three wicks", "Burn"] {
    tab.click(label)
    wait(500ms)
  }

  burn_until_out(tab)
  log = log_in(tab)
  expect log.size == 4 and log[0] == log[3] and log[0].starts_with("Thin, drowned 60% to the right")
  expect log.all(row => row.ends_with(" mm"))
}

// The Trio, as it was saved when wicks were kept in the order that they were set in.
fn old_trio() -> Text {
  mold = Mold(:trio, :sunset, :thick)
  wicks = [(90, "medium"), (144, "thick"), (36, "thin")].map(
    ((column, size)) => json.fill(`{"column":?,"thickness":?}`, column, size)
  )
  `{"shape":"trio","scheme":"sunset","thickness":"thick","mold":{"hollow":`
    + json.encode(mold.hollow)
    + `,"layers":`
    + json.encode(mold.layers.map(dye => "{dye.name}"))
    + `,"wicks":[`
    + wicks.join(",")
    + "]}}"
}

test "a design that was saved with its wicks out of order has them lit and listed from the left" {
  set_time_limit(480s)
  tab = open_design()
  tab.store(:unsent, "design", old_trio())
  tab.reload()
  wait(100ms)
  expect wick_sizes(tab) == ["Thin", "Medium", "Thick"]
  pour_again(tab)
  wait(3s)
  expect tab.texts(css(".readout li")).map(news => news.ends_with("flame")) == [true, false, false]

  for label in ["Design", "Trio", "Burn"] { tab.click(label) }
  wait(50ms)
  expect report_on(tab)[0] == "0:01"
}

test "an entry that was logged with its wicks out of order lists them from the left" {
  set_time_limit(480s)
  tab = open_design()
  entry = `{"order":1,"design":`
    + old_trio()
    + `,"outcome":{"breeze":0.2,"is_by_hand":false,"is_stopped":true,"report":{"burn_steps":27660,`
    + `"shares":{"burned":60,"spilled":5,"left":35},"deepest_tunnel":77},"wicks":[`
    + `{"thickness":"medium","state":"burning"},{"thickness":"thick","state":"starved"},`
    + `{"thickness":"thin","state":"drowned"}]}}`
  tab.store_file("trials/old", entry.bytes)
  tab.reload()
  expect log_in(tab) == [
    "Thin, drowned Medium, burning Thick, starved 20% to the right 7:41 60% 5% 35% 77 mm stopped",
  ]

  for label in ["Use this design", "Burn"] { tab.click(label) }
  wait(300ms)
  expect wick_sizes(tab) == ["Thin", "Medium", "Thick"]
}
