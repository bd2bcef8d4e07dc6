// "Try all three wicks", in the page. unseen.tests has the burns that it runs.
import test_tabs { becomes_true, css, wait }
import ./page_helpers {
  burn_until, burn_until_out, hold, log_in, open_in_draft, try_all_wicks, use_tool,
}

with test_tabs

test "a wick test of the Pillar in still air logs thin, medium and thick, and none by hand" {
  set_time_limit(900s)
  tab = open_in_draft(0)
  try_all_wicks(tab)
  expect log_in(tab) == [
    "Thick, starved Still air 6:47 94% 5% 1% 1 mm",
    "Medium, starved Still air 12:26 98% 1% 1% 1 mm",
    "Thin, drowned Still air 4:57 15% 0% 85% 26 mm",
  ]
}

// This is the example in README.md.
test "a wick test of the Twist in a full draft to the left drowns only the thin wick" {
  set_time_limit(900s)
  tab = open_in_draft(-100)
  tab.click("Twist")
  try_all_wicks(tab)
  expect log_in(tab) == [
    "Thick, starved 100% to the left 6:57 95% 5% 0% 6 mm",
    "Medium, starved 100% to the left 11:27 93% 5% 2% 0 mm",
    "Thin, drowned 100% to the left 4:44 15% 0% 85% 26 mm",
  ]
}

test "a wick test of a Toadstool with its wick near the rim starves all three" {
  set_time_limit(900s)
  tab = open_in_draft(0)
  tab.click("Toadstool")
  for x in [F32(90.5), 120.5] { use_tool(tab, "Wick", x, 70) }
  try_all_wicks(tab)
  expect log_in(tab) == [
    "Thick, starved Still air 1:27 14% 12% 74% 34 mm",
    "Medium, starved Still air 2:29 16% 9% 75% 25 mm",
    "Thin, starved Still air 4:29 13% 3% 84% 25 mm",
  ]
}

test "a wick test can be canceled, and leaves the design and the paused candle alone" {
  set_time_limit(900s)
  tab = open_in_draft(0)
  for label in ["Orb", "Pour and light"] { tab.click(label) }
  wait(300ms)
  burn_until(tab, "0:05")
  tab.click("Pause")
  wait(300ms)
  paused = tab.screen()

  tab.click("Trials")
  tab.press_in("Try all three wicks", "enter")
  expect tab.is_disabled("Try all three wicks") and tab.is_focused("Cancel")
  for label in ["Design", "Spruce"] { tab.click(label) }
  spruce = tab.stored(:unsent, "design")
  expect tab.is_visible("Trying the thin wick, 1 of 3")
  expect becomes_true(10s, () => tab.is_visible("Trying the medium wick, 2 of 3"))
  tab.click("Trials")
  tab.press_in("Cancel", "enter")
  expect tab.is_focused("Try all three wicks") and not tab.is_visible("Cancel")
  wait(10s)
  expect log_in(tab) == ["Thin, drowned Still air 4:54 11% 0% 89% 26 mm"]
  expect tab.name_of(css(".thumbnail")) == "A design that began as the Orb"
  expect tab.stored(:unsent, "design") == spruce

  for label in ["Design", "Undo", "Burn"] { tab.click(label) }
  wait(300ms)
  expect tab.screen() == paused
}

// The watched candle runs as JavaScript, and the unseen ones as Wasm.
test "a Taper that's watched, with pauses and changes of speed, has the wick test's report" {
  set_time_limit(1200s)
  tab = open_in_draft(60)
  for label in ["Taper", "Thin", "Pour and light"] { tab.click(label) }
  for speed in ["1×", "3×", "8×"] {
    tab.click(speed)
    wait(3s)
  }

  tab.click("Pause")
  hold(tab, 160, 100)
  wait(1s)
  tab.pointer_up()
  for percent in ["-30", "60"] {
    tab.type("Draft", percent)
    wait(1s)
  }

  for label in ["3×", "Design", "Trials", "Try all three wicks", "Burn"] {
    tab.click(label)
    wait(500ms)
  }

  burn_until_out(tab)
  log = log_in(tab)
  expect log.size == 4 and log[0] == log[3] and log[0].starts_with("Thin, drowned 60% to the right")
  expect log.all(row => row.ends_with(" mm"))
}
