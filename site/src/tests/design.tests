// Making a design, undoing a change to it, and keeping it through a reload.
import shading { vec2 }
import test_tabs { BrowserTab, css, wait }
import ./page_helpers {
  carve_pillar_away, contents_of_design, is_green, is_red, let_burn, log_in, open_design,
  open_studio, seen_at, stroke, table_column, try_all_wicks, use_tool,
}

with test_tabs

const ways_to_change = 7

// One of each way to change a design.
fn change_design(tab: BrowserTab, way: Size) {
  match way {
    0 => use_tool(tab, "Build", 115, 40)
    1 => use_tool(tab, "Carve", 80, 48)
    2 => use_tool(tab, "Dye", 80, 5)
    3 => use_tool(tab, "Wick", 105, 40)
    4 => tab.click("Thin")
    5 => tab.click("Candy")
    else => tab.click("Orb")
  }
}

// Each color in the table, and how much of it was poured.
fn colors_poured(tab: BrowserTab) -> List<Text> {
  names = tab.texts(css("tbody td:first-child"))
  amounts = table_column(tab, :poured)
  List.filled_by(names.size, k => "{names[k]} {amounts[k]}")
}

// Shaping it, dyeing it and setting its wicks.

test "a candle can be shaped, dyed and wicked by hand, and then poured and lit" {
  set_time_limit(480s)
  tab = open_studio()
  tab.set_gpu_drawing(false)
  for label in ["Design", "Orb", "Candy", "Medium"] { tab.click(label) }
  use_tool(tab, "Build", 135, 40)
  use_tool(tab, "Carve", 70, 40)
  use_tool(tab, "Dye", 100, 20)
  use_tool(tab, "Wick", 110, 40)
  use_tool(tab, "Build", 160, 40)
  let_burn(tab, 1s)
  expect is_red(seen_at(tab, 160, 40))
  expect is_red(seen_at(tab, 138, 40)) and not is_red(seen_at(tab, 70, 40))
  expect is_green(seen_at(tab, 75, 20))

  tab.click("Pour and light")
  let_burn(tab, 400ms)
  expect is_red(seen_at(tab, 80, 4)) and not is_red(seen_at(tab, 100, 42))
  let_burn(tab, 7s)
  news = tab.texts(css(".readout li"))
  expect news.size == 2 and news.all(line => line.starts_with("Medium") and line.ends_with("flame"))
}

test "dye in the empty air is a change that's saved, and colors what's built there later" {
  set_time_limit(480s)
  tab = open_design()
  use_tool(tab, "Dye", 90, 110)
  expect tab.is_enabled("Undo")
  tab.reload()
  for label in ["Design", "Build"] { tab.click(label) }
  stroke(tab, vec2(90.5, 96), vec2(90.5, 110), 1)
  tab.click("Pour and light")
  wait(300ms)
  expect colors_poured(tab).last() == "jade 66"
}

test "layers that are chosen for an empty mold need choosing again once it's built" {
  set_time_limit(480s)
  tab = open_design()
  carve_pillar_away(tab)
  for label in ["Carnival", "Build"] { tab.click(label) }
  stroke(tab, vec2(90, 0), vec2(90, 100), 1)
  tab.click("Pour and light")
  wait(300ms)
  expect colors_poured(tab) == ["plum 1256"]

  for label in ["Design", "Carnival", "Burn"] { tab.click(label) }
  wait(300ms)
  expect colors_poured(tab) == ["honey 264", "scarlet 224", "plum 264", "ocean 264", "jade 240"]
}

test "the Trio's three wicks aren't shown as all being thick" {
  set_time_limit(480s)
  tab = open_design()
  expect tab.attribute("Thick", "aria-pressed") == "true"
  tab.click("Trio")
  expect tab.attribute("Thick", "aria-pressed") == "false"
}

test "a thin wick can be set beside a thick one" {
  set_time_limit(480s)
  tab = open_design()
  tab.click("Wick")
  use_tool(tab, "Thin, for the next wick", 105, 40)
  expect contents_of_design(tab).1 == ["Thick wick: not lit", "Thin wick: not lit"]
}

test "each wick keeps the size that it was set with, and a size shows only if all have it" {
  set_time_limit(480s)
  tab = open_design()
  sizes = ["Thin", "Medium", "Thick"]
  for first in sizes {
    for next in sizes {
      for label in [first, "Pillar", "Wick"] { tab.click(label) }
      use_tool(tab, "{next}, for the next wick", 105, 40)
      expect contents_of_design(tab).1 == ["{first} wick: not lit", "{next} wick: not lit"]
      for size in sizes {
        expect tab.attribute(size, "aria-pressed") == "{size == first and size == next}"
      }
    }
  }
}

test "two wicks give the same reports, whichever was set first" {
  set_time_limit(900s)
  tab = open_design()
  for places in [[F32(84.5), 96.5], [F32(96.5), 84.5]] {
    for label in ["Design", "Hourglass"] { tab.click(label) }
    for x in [F32(90.5), places[0], places[1]] { use_tool(tab, "Wick", x, 40) }
    try_all_wicks(tab)
  }

  log = log_in(tab)
  expect log.size == 6 and log[..3] == log[3..]
}

// Undo and Redo.

test "a hand-made mold isn't lost for good by a click on a shape" {
  set_time_limit(480s)
  tab = open_design()
  use_tool(tab, "Carve", 80, 48)
  tab.click("Pillar")
  tab.click("Undo")
  expect contents_of_design(tab).0 == [387, 941, 945, 990, 945]
}

test "each change to a design is one step back with Undo, and one forward with Redo" {
  set_time_limit(480s)
  tab = open_design()
  var versions: List<(List<Int>, List<Text>)> = [contents_of_design(tab)]
  for way in 0..ways_to_change {
    change_design(tab, way)
    contents = contents_of_design(tab)
    expect not versions.has(contents)
    versions.push(contents)
  }

  for way in reverse 0..ways_to_change {
    tab.click("Undo")
    expect contents_of_design(tab) == versions[way]
  }

  expect tab.is_disabled("Undo") and tab.attribute("Pillar", "aria-pressed") == "true"
  for way in 0..ways_to_change {
    tab.click("Redo")
    expect contents_of_design(tab) == versions[way + 1]
  }
}

// Saving it.

test "a hand-made mold is still there after a reload, and is the candle that's alight" {
  set_time_limit(480s)
  tab = open_design()
  use_tool(tab, "Carve", 80, 48)
  tab.reload()
  wait(100ms)
  expect table_column(tab, :poured) == [387, 941, 945, 990, 945]
  expect tab.has_text(css(".readout li"), " mm flame")
}

test "each change to a design outlasts a reload, and so does an Undo" {
  set_time_limit(480s)
  tab = open_design()
  for way in 0..=ways_to_change {
    if way < ways_to_change {
      change_design(tab, way)
    } else {
      for label in ["Taper", "Undo"] { tab.click(label) }
    }

    before = (contents_of_design(tab), tab.texts(css("[aria-pressed=true]")))
    tab.reload()
    tab.click("Design")
    expect (contents_of_design(tab), tab.texts(css("[aria-pressed=true]"))) == before
  }
}

test "two tabs share one design, and neither undoes the other's work" {
  set_time_limit(480s)
  (first, second) = (open_design(), open_design())
  first.click("Candy")
  wait(100ms)
  second.click("Orb")
  wait(100ms)
  expect first.texts(css("[aria-pressed=true]"))[..2] == ["Orb", "Candy"]
  expect first.is_disabled("Undo") and second.is_enabled("Undo")
}

test "a design can still be changed when the browser has no room to save it" {
  set_time_limit(480s)
  tab = open_design()
  tab.set_storage_full(true)
  use_tool(tab, "Carve", 80, 48)
  expect contents_of_design(tab).0 == [387, 941, 945, 990, 945]
}
