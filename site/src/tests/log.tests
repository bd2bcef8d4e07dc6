// The log of trials: what goes in it, what can be done with an entry, and how it's saved.
import shading { vec2 }
import test_tabs { BrowserTab, css, wait }
import ./page_helpers {
  burn_until, burn_until_out, carve_pillar_away, hold, log_in, open_design, pour_again, report_on,
  stroke, table_column, use_tool,
}

with test_tabs

// Leaves only the pillar's bottom 2 mm, which a thick wick soon burns through.
fn carve_to_stub(tab: BrowserTab) {
  tab.click("Carve")
  for y in 8..=98 by 10 { stroke(tab, vec2(60, F32(y)), vec2(120, F32(y)), 1) }
}

fn relight(tab: BrowserTab) {
  for (tool, height) in [("Ladle", 30), ("Match", 8)] {
    tab.click(tool)
    hold(tab, 90.5, F32(height))
    wait(3s)
    tab.pointer_up()
  }

  expect tab.has_text(css(".readout"), " mm flame")
}

// Pours the design, lets it burn until this many seconds, and stops it by pouring again.
fn log_stopped(tab: BrowserTab, seconds: Int) {
  pour_again(tab)
  wait(300ms)
  burn_until(tab, "0:{seconds.zero_pad(2)}")
  pour_again(tab)
  tab.click("Design")
  wait(100ms)
}

fn click_in_row(tab: BrowserTab, row: Int, label: Str) {
  tab.click(css(".trials tbody tr:nth-child({row}) button", text: label))
}

// The entries' pictures, from the top, by the outline of their lowest layer.
fn pictures_in(tab: BrowserTab) -> List<Text> {
  List.filled_by(log_in(tab).size, k => {
    tab.attribute(css(".trials tbody tr:nth-child({k + 1}) .dye-ocean"), "d")
      else panic("no picture")
  })
}

// What's logged.

test "a new pour logs a trial as stopped, but only once it has had a flame" {
  set_time_limit(480s)
  tab = open_design()
  tab.click("Pour and light")
  wait(500ms)
  pour_again(tab)
  expect log_in(tab).is_empty() and tab.has_text(css(".trials"), "No trials yet.")

  tab.click("Burn")
  burn_until(tab, "1:00")
  tab.click("Pause")
  wait(300ms)
  entry = "Thick, burning 20% to the right {report_on(tab).join(" ")} stopped"
  pour_again(tab)
  wait(4s)
  expect log_in(tab) == [entry]
  tab.click("Burn")
  tab.reload()
  expect log_in(tab) == [entry]
}

test "a Trio that burns out untouched is one entry, with no marks" {
  set_time_limit(900s)
  tab = open_design()
  for label in ["Trio", "Pour and light"] { tab.click(label) }
  wait(300ms)
  burn_until_out(tab)
  expect log_in(tab)
    == ["Thin, drowned Medium, starved Thick, starved 20% to the right 5:57 73% 2% 25% 26 mm"]
}

test "a reload drops a trial that's still burning, without logging it" {
  set_time_limit(480s)
  tab = open_design()
  tab.click("Pour and light")
  wait(300ms)
  burn_until(tab, "0:10")
  tab.reload()
  expect log_in(tab).is_empty()
}

test "a pour with no wick, or with no wax, isn't logged and can't have a wick test" {
  set_time_limit(480s)
  tab = open_design()
  use_tool(tab, "Wick", 90, 40)
  tab.click("Pour and light")
  wait(5s)
  expect log_in(tab).is_empty() and tab.is_disabled("Try all three wicks")
  for label in ["Design", "Undo"] { tab.click(label) }
  carve_pillar_away(tab)
  tab.click("Pour and light")
  wait(5s)
  pour_again(tab)
  expect log_in(tab).is_empty() and tab.is_disabled("Try all three wicks")
}

test "a relit trial brings its one entry up to date, unless that has been deleted" {
  set_time_limit(480s)
  tab = open_design()
  carve_to_stub(tab)
  tab.click("Pour and light")
  burn_until_out(tab)
  first = report_on(tab)
  wait(3s)
  expect report_on(tab)[0] == first[0]
  expect log_in(tab) == ["Thick, starved 20% to the right {first.join(" ")}"]

  tab.click("Burn")
  relight(tab)
  burn_until_out(tab)
  second = report_on(tab)
  expect second[0] > first[0]
  expect log_in(tab) == ["Thick, starved 20% to the right {second.join(" ")} by hand"]

  tab.click("Delete")
  tab.click("Burn")
  relight(tab)
  pour_again(tab)
  expect log_in(tab).is_empty()
}

// Reading the log, and using an entry.

test "the candle waits during Trials, whatever is touched there or designed in another tab" {
  set_time_limit(480s)
  (tab, other) = (open_design(), open_design())
  tab.click("Pour and light")
  burn_until(tab, "0:02")
  other.click("Orb")
  tab.click("Trials")
  hold(tab, 90, 40)
  wait(5s)
  tab.pointer_up()
  tab.click("Burn")
  wait(50ms)
  expect report_on(tab)[0] == "0:02" and table_column(tab, :poured).sum() == 4320

  pour_again(tab)
  expect log_in(tab).size == 1 and not log_in(tab)[0].contains("by hand")
}

test "an entry's design can be used, cell for cell, as one change that Undo takes back" {
  set_time_limit(480s)
  tab = open_design()
  tab.click("Trio")
  use_tool(tab, "Carve", 80, 48)
  use_tool(tab, "Dye", 80, 5)
  trio = tab.stored(:unsent, "design")
  log_stopped(tab, 1)
  for label in ["Thin", "Pillar", "Pour and light"] { tab.click(label) }
  wait(300ms)
  burn_until(tab, "0:03")
  pillar = tab.stored(:unsent, "design")

  expect log_in(tab)[0].starts_with("Thin, burning Medium, not lit Thick, not lit")
  expect tab.attribute(css(".thumbnail .dye-jade"), "d") is some(path)
    and path.starts_with("M19 128")
  expect tab.count(css(".thumbnail line")) == 3
  expect not tab.overflows_horizontally(css(".trials .data-table"))
  tab.press_in("Use this design", "enter")
  expect tab.stored(:unsent, "design") == trio and trio != pillar

  // Home goes from Trials to Design without passing Burn.
  tab.press_in("Trials", "home")
  tab.click("Undo")
  expect tab.stored(:unsent, "design") == pillar
  tab.click("Burn")
  wait(300ms)
  expect report_on(tab)[0] == "0:03"

  for label in ["Design", "Redo", "Trials", "Burn"] { tab.click(label) }
  wait(300ms)
  expect report_on(tab)[0] == "0:00" and tab.count(css(".readout li")) == 3

  // It's also poured if the person goes straight from its entry to the Burn tab.
  expect log_in(tab).size == 2
  click_in_row(tab, 1, "Use this design")
  tab.click("Burn")
  wait(300ms)
  expect tab.texts(css(".readout li")) == ["Thin wick: not lit"]
}

// Saving it.

test "the page says when there's no room for the log, and saves it once there is" {
  set_time_limit(480s)
  tab = open_design()
  tab.click("Thin")
  tab.set_storage_full(true)
  log_stopped(tab, 1)
  expect tab.has_text(css("aside"), "no room to save the log") and log_in(tab).size == 1
  expect tab.stored(:unsent, "design") is some(text) and text.contains("thin")

  tab.set_storage_full(false)
  log_stopped(tab, 2)
  expect not tab.has_text(css("aside"), "no room to save the log")
  tab.reload()
  expect log_in(tab).size == 2
}

test "the latest 20 of the largest designs are saved, and two tabs share what each does to them" {
  set_time_limit(900s)
  first = open_design()
  for y in 5..=115 by 10 { stroke(first, vec2(5, F32(y)), vec2(175, F32(y)), 1) }
  var newest = List<Text>()
  for k in 0..21 {
    use_tool(first, "Carve", F32(10 + 7 * k), 4)
    log_stopped(first, 1)
    newest.insert(0, pictures_in(first)[0])
    first.click("Design")
  }

  expect Set.of(newest).size == 21 and pictures_in(first) == newest[..20]
  made = first.stored(:unsent, "design")
  first.reload()
  second = open_design()
  for tab in [first, second] {
    expect pictures_in(tab) == newest[..20] and tab.stored(:unsent, "design") == made
  }

  click_in_row(second, 3, "Delete")
  expect second.is_focused(css(".trials .data-table"))
  for label in ["Design", "Pillar"] { first.click(label) }
  log_stopped(first, 1)
  shown = pictures_in(first)
  expect shown[1..] == newest[..2] + newest[3..20] and not newest.has(shown[0])
  expect pictures_in(second) == shown
}

test "two tabs that log in the same frame both keep their entries" {
  set_time_limit(480s)
  (first, second) = (open_design(), open_design())
  for tab in [first, second] { tab.click("Pour and light") }
  wait(4s)
  for tab in [first, second] { pour_again(tab) }
  expect log_in(first).size == 2 and log_in(second) == log_in(first)
}
