// Pouring a candle, and when a new one replaces the one that's burning.
import shading { vec2 }
import test_tabs { css, wait }
import ../rules/candle { steps_per_second }
import ../rules/helpers { lone_wick }
import ../rules/mold { Mold }
import ../studio { Settings, Studio }
import ../tally
import ./page_helpers {
  burn_until, log_in, open_design, open_studio, report_on, table_column, use_tool, wick_sizes,
}
import ./studio_helpers { burn_out, run }

test "a pause holds a candle that's still being poured" {
  var studio = Studio.pouring(Mold(:pillar, :sunset, :thick))
  run(edit studio, 1)
  run(edit studio, 1, Settings { speed: 0 })
  expect studio.pour_level() == 60
}

test "a mold that's been carved to nothing is poured, and its wick never catches" {
  var studio = Studio.pouring(lone_wick(:thick))
  run(edit studio, 3)
  expect studio.candle.wicks.map(tally.describe_wick) == ["Thick wick: not lit"]
  expect studio.flames().is_empty() and tally.accounts(studio.candle.body.wax).is_empty()
}

test "pouring again starts a new candle from the same hand-made mold" with test_tabs {
  set_time_limit(480s)
  tab = open_studio()
  tab.set_gpu_drawing(false)
  tab.click("Design")

  // This takes out 108 cells of ivory and 4 of honey, and then dyes 6 rows of 45 from ocean to
  // jade.
  use_tool(tab, "Carve", 80, 48)
  use_tool(tab, "Dye", 80, 5)
  for _ in 0..2 {
    tab.click("Pour and light")
    wait(500ms)
    expect table_column(tab, :poured) == [387, 941, 945, 990, 675, 270]
    expect table_column(tab, :solid) == table_column(tab, :poured)
    wait(4s)
    expect table_column(tab, :burned).sum() > 0
    tab.click("Design")
    wait(100ms)
  }
}

// Coming back from the Design tab.

test "a look at the Design tab doesn't throw away the burning candle" with test_tabs {
  set_time_limit(480s)
  tab = open_design()
  for label in ["Pour and light", "8×"] { tab.click(label) }
  wait(3s)
  tab.click("Pause")
  wait(300ms)
  before = tab.screen()
  expect table_column(tab, :burned).sum() > 0
  for key in ["left", "right"] {
    tab.press_in(css("[role=tab][aria-selected=true]"), key)
    wait(300ms)
  }

  expect tab.screen() == before
}

test "a candle is set aside during a design, and replaced only to pour one again or a changed one"
    with test_tabs {
  set_time_limit(480s)
  tab = open_design()
  for (labels, is_kept) in [
    (["Burn"][..], true),
    (["Pillar", "Carve", "Burn"][..], true),
    (["Orb", "Undo", "Burn"][..], true),
    (["Pour and light"][..], false),
    (["Orb", "Burn"][..], false),
  ] {
    for label in ["Pour and light", "3×"] { tab.click(label) }
    wait(3s)
    tab.click("Pause")
    wait(300ms)
    burned = table_column(tab, :burned)
    expect burned.sum() > 0
    tab.click("Design")
    for label in labels {
      wait(100ms)
      tab.click(label)
    }

    wait(50ms)
    expect if is_kept {
      table_column(tab, :burned) == burned
    } else {
      table_column(tab, :burned).sum() == 0
    }

    expect tab.attribute(if is_kept { "Pause" } else { "1×" }, "aria-pressed") == "true"
    tab.click("Design")
  }
}

test "a wick that's pulled out and set back doesn't replace the burning candle" with test_tabs {
  set_time_limit(480s)
  tab = open_design()
  for label in ["Trio", "Pour and light"] { tab.click(label) }
  wait(300ms)
  burn_until(tab, "0:15")
  tab.click("Design")
  use_tool(tab, "Wick", 36.5, 40)
  use_tool(tab, "Thin, for the next wick", 36.5, 40)
  tab.click("Burn")
  wait(50ms)
  expect report_on(tab)[0] == "0:15" and wick_sizes(tab) == ["Thin", "Medium", "Thick"]
  expect log_in(tab).is_empty()
}

test "dye in the empty air leaves the candle burning, and dye on its wax replaces it"
    with test_tabs {
  set_time_limit(480s)
  tab = open_design()
  tab.click("Pour and light")
  wait(300ms)
  burn_until(tab, "0:17")
  tab.click("Design")
  for y in [F32(135), 110] { use_tool(tab, "Dye", 90, y) }
  tab.click("Burn")
  wait(50ms)
  expect report_on(tab)[0] == "0:17" and log_in(tab).is_empty()

  tab.click("Design")
  use_tool(tab, "Dye", 90, 50)
  tab.click("Burn")
  wait(300ms)
  expect report_on(tab)[0] == "0:00" and table_column(tab, :poured).last() == 270
  log = log_in(tab)
  expect log.size == 1 and log[0].contains("0:17") and log[0].ends_with("stopped")
}

test "dye where there's no wax makes no difference to a trial" {
  set_time_limit(480s)
  var plain = Mold(:pillar, :sunset, :thick)
  for y in 14..100 {
    for x in 66..=114 by 4 { plain.reshape(vec2(F32(x), F32(y)), 6, false) }
  }

  var dyed = copy plain
  dyed.dye_layer(80, 70, :jade)
  var one = Studio.pouring(plain), other = Studio.pouring(dyed)
  outcome = burn_out(edit one, Settings { breeze: 0.2 })
  expect burn_out(edit other, Settings { breeze: 0.2 }) == outcome
  expect outcome.report.burn_steps > 10 * steps_per_second
}
