// Holding a tool, whichever it is, by pointer, by finger or by keyboard.
import shading { vec2 }
import test_tabs { css, wait }
import ../rules/mold { Mold }
import ../studio { Settings, Studio, Tool }
import ./page_helpers {
  aim_by_keys, contents_of_design, let_burn, look, move_by_keys, open_design, open_studio,
  put_finger, seen_at, slide_finger, stroke, table_column,
}
import ./studio_helpers { run }

test "the tools can be used at the edges of the tray, beyond them, and inside the wax" {
  set_time_limit(120s)
  var studio = Studio.alight(Mold(:trio, :candy, :medium))
  for tool in Tool.all {
    for at in [vec2(0, 0), vec2(180.9, 149.9), vec2(-300, 40), vec2(90, -20), vec2(90, 30)] {
      run(edit studio, 1, Settings { tool, breeze: 1 }, at)
      expect studio.influence.draft.columns.all(strength => strength.abs() <= 1)
    }
  }
}

// Quick strokes.

test "a quick stroke cuts right across the candle" with test_tabs {
  set_time_limit(480s)
  tab = open_design()
  tab.click("Carve")
  stroke(tab, vec2(60, 48), vec2(120, 48), 1)

  // All of the ivory has gone, and a row of honey.
  expect contents_of_design(tab).0 == [900, 945, 990, 945]
}

test "with any design tool, a quick stroke does just what a slow one does" with test_tabs {
  set_time_limit(480s)
  tab = open_design()
  for tool in ["Build", "Carve", "Dye", "Wick"] {
    for (from, to) in [(vec2(110, 20), vec2(110, 80)), (vec2(100, 30), vec2(40, 30))] {
      var results = List<(List<Int>, List<Text>)>()
      for moves in [1, 60] {
        tab.click(tool)
        stroke(tab, from, to, moves)
        results.push(contents_of_design(tab))
        tab.click("Undo")
      }

      expect results[0] == results[1]
    }
  }
}

// A second finger.

test "a stroke goes on after a second finger has brushed the screen" with test_tabs {
  set_time_limit(480s)
  tab = open_design()
  tab.click("Dye")
  put_finger(tab, 1, 80, 5)
  put_finger(tab, 2, 20, 130)
  tab.finger_up(finger: 2)
  slide_finger(tab, 1, 80, 17)
  tab.finger_up(finger: 1)

  // That's 18 rows of jade, of 45 cells each.
  expect contents_of_design(tab).0.last() == 810
}

test "with any design tool, a second finger changes nothing about the first one's stroke"
    with test_tabs {
  set_time_limit(480s)
  tab = open_design()
  for tool in ["Build", "Carve", "Dye", "Wick"] {
    tab.click(tool)
    var results = List<(List<Int>, List<Text>)>()
    for has_second in [false, true] {
      put_finger(tab, 1, 110, 20)
      if has_second {
        put_finger(tab, 2, 70, 70)
        slide_finger(tab, 2, 70, 80)
        tab.finger_up(finger: 2)
      }

      slide_finger(tab, 1, 110, 40)
      tab.finger_up(finger: 1)
      results.push(contents_of_design(tab))
      for label in ["Undo", tool] { tab.click(label) }
    }

    expect results[1] == results[0]
  }
}

// The keyboard.

test "a mold can be carved with only a keyboard" with test_tabs {
  set_time_limit(480s)
  tab = open_design()
  tab.press_in("Carve", "enter")
  aim_by_keys(tab, 0, -52)
  tab.press("space")
  expect contents_of_design(tab).0 == [384, 944, 945, 990, 944]
}

test "each design tool does the same by the keyboard as by the pointer" with test_tabs {
  set_time_limit(480s)
  tab = open_design()
  untouched = contents_of_design(tab)
  aim_by_keys(tab, 20, -3)
  for tool in ["Build", "Carve", "Dye", "Wick"] {
    tab.click(tool)
    stroke(tab, vec2(110.5, 97.5), vec2(110.5, 99.5), 2)
    by_pointer = contents_of_design(tab)
    for label in ["Undo", tool] { tab.click(label) }

    aim_by_keys(tab, 0, 0)
    tab.key_down("space")
    move_by_keys(tab, 0, 2)
    tab.key_up("space")
    move_by_keys(tab, 0, -2)
    expect contents_of_design(tab) == by_pointer and by_pointer != untouched
    tab.click("Undo")
  }
}

test "the keyboard can blow on a flame, and melt wax with the match" with test_tabs {
  set_time_limit(480s)
  tab = open_studio()
  tab.set_gpu_drawing(false)
  aim_by_keys(tab, 70, 0)
  tab.key_down("space")
  let_burn(tab, 2s)
  expect seen_at(tab, 78, 106).g > seen_at(tab, 103, 106).g + 40
  tab.set_gpu_drawing(false)
  tab.key_up("space")

  // The ivory layer is halfway down, far from the flame.
  tab.click("Match")
  aim_by_keys(tab, -50, -54)
  expect table_column(tab, :liquid)[0] == 0
  tab.key_down("space")
  wait(1s)
  expect table_column(tab, :liquid)[0] > 0
}

test "the keyboard's hand is shown, holds the ladle, and lets go when the focus leaves the picture"
    with test_tabs {
  set_time_limit(480s)
  tab = open_studio()
  tab.set_gpu_drawing(false)
  tab.click("Ladle")
  aim_by_keys(tab, 60, -40)
  look(tab)
  expect tab.is_visible(css("#keys")) and seen_at(tab, 147.5, 60.5).b > 180
  tab.key_down("space")
  let_burn(tab, 300ms)
  tab.press("tab")
  let_burn(tab, 300ms)
  poured = table_column(tab, :poured)
  let_burn(tab, 500ms)
  expect poured.size == 6 and table_column(tab, :poured) == poured
  expect not tab.is_visible(css("#keys")) and seen_at(tab, 147.5, 60.5).b < 100
}
