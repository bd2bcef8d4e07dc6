// The Burn tab's table of wax, and its report.
import shading { vec2 }
import test_tabs { css, wait }
import ./page_helpers {
  carve_pillar_away, hold, let_burn, open_design, open_in_draft, open_studio, report_on, stroke,
  use_tool,
}

with test_tabs

test "each row of the table adds up, and a pause stops the burning" {
  set_time_limit(480s)
  tab = open_studio()
  tab.click("Pause")
  let_burn(tab, 1s)
  expect tab.texts(css("thead th")) == ["Wax, mm²", "Solid", "Liquid", "Burned", "Poured"]
  cells = tab.texts(css("tbody td"))
  expect cells[..5] == ["ivory", "495", "0", "0", "495"]
  expect cells.chunks(5).map(row => "{row[0]} {row[4]}")
    == ["ivory 495", "honey 945", "scarlet 945", "plum 990", "ocean 945"]
  for row in cells.chunks(5) {
    expect row[1..4].sum(figure => figure.to_int() else panic("not a number")) == row[4].to_int()
  }

  expect cells[8] != "0" and tab.has_text(css(".readout li"), " mm flame")
  let_burn(tab, 2s)
  expect tab.texts(css("tbody td")) == cells
}

test "the report counts ladled wax as poured, and as spilled if it's outside the mold" {
  set_time_limit(480s)
  tab = open_design()
  use_tool(tab, "Wick", 90, 40)
  tab.click("Pour and light")
  wait(3s)
  expect tab.texts(css(".report dt"))
    == ["Burn time", "Burned", "Spilled", "Left", "Deepest tunnel"]
  expect report_on(tab) == ["0:00", "0%", "0%", "100%", "0 mm"]

  // The ladle pours 36 mm² in a second, so this is 480.
  tab.click("Ladle")
  hold(tab, 20, 60)
  wait(13_333ms)
  tab.pointer_up()
  wait(1s)
  expect report_on(tab) == ["0:00", "0%", "10%", "90%", "0 mm"]
}

test "a top that only drops into a cut counts as spilled" {
  set_time_limit(480s)
  tab = open_in_draft(0)
  tab.click("Carve")
  stroke(tab, vec2(60, 48), vec2(120, 48), 1)
  tab.click("Pour and light")
  wait(3s)
  expect report_on(tab)[2..4] == ["14%", "86%"]
}

test "with no wax, the report has dashes" {
  set_time_limit(480s)
  tab = open_design()
  carve_pillar_away(tab)
  tab.click("Pour and light")
  wait(3s)
  expect report_on(tab) == ["0:00", "–", "–", "–", "0 mm"]
}
