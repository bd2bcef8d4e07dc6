// A design or an entry that an older release saved still loads.
import json
import test_tabs { css, wait }
import ../rules/grid { Column }
import ../rules/mold { Mold, WickPlan }
import ../rules/thickness { Thickness }
import ../rules/trial { WickEnd }
import ../rules/wick { State }
import ../trial_log { Entry }
import ./page_helpers { log_in, open_design, pour_again, report_on, wick_sizes }

// The Trio's wax with these wicks, as it was saved when they were kept in the order that they were
// set in.
fn old_design(wicks: [(Column, Thickness)]) -> Text {
  mold = Mold(:trio, :sunset, :thick)
  plans = wicks.map(((column, size)) => json.fill(`{"column":?,"thickness":?}`, column, size.name))
  `{"shape":"trio","scheme":"sunset","thickness":"thick","mold":{"hollow":`
    + json.encode(mold.hollow)
    + `,"layers":`
    + json.encode(mold.layers.map(dye => "{dye.name}"))
    + `,"wicks":[`
    + plans.join(",")
    + "]}}"
}

fn old_entry(wicks: [(Column, Thickness, State)]) -> Text {
  ends =
    wicks.map(((_, size, state)) => json.fill(`{"thickness":?,"state":?}`, size.name, state.name))
  `{"order":1,"design":`
    + old_design(wicks.map(((column, size, _)) => (column, size)))
    + `,"outcome":{"breeze":0.2,"is_by_hand":false,"is_stopped":true,"report":{"burn_steps":27660,`
    + `"shares":{"burned":60,"spilled":5,"left":35},"deepest_tunnel":77},"wicks":[`
    + ends.join(",")
    + "]}}"
}

test "a design that was saved with its wicks out of order has them lit and listed from the left"
    with test_tabs {
  set_time_limit(480s)
  tab = open_design()
  tab.store(:unsent, "design", old_design([(90, :medium), (144, :thick), (36, :thin)]))
  tab.reload()
  wait(100ms)
  expect wick_sizes(tab) == ["Thin", "Medium", "Thick"]
  pour_again(tab)
  wait(3s)
  expect tab.texts(css(".readout li")).map(news => news.ends_with("flame")) == [true, false, false]

  for label in ["Design", "Trio", "Burn"] { tab.click(label) }
  wait(50ms)
  expect report_on(tab)[0] == "0:01"
}

test "an entry that was logged with its wicks out of order lists them from the left"
    with test_tabs {
  set_time_limit(480s)
  tab = open_design()
  entry = old_entry([(90, :medium, :burning), (144, :thick, :starved), (36, :thin, :drowned)])
  tab.store_file("trials/old", entry.bytes)
  tab.reload()
  expect log_in(tab) == [
    "Thin, drowned Medium, burning Thick, starved 20% to the right 7:41 60% 5% 35% 77 mm stopped",
  ]

  for label in ["Use this design", "Burn"] { tab.click(label) }
  wait(300ms)
  expect wick_sizes(tab) == ["Thin", "Medium", "Thick"]
}

type OldWicks = List<(Column, Thickness, State)> where it.size <= 5

test "in whatever order an old entry has its wicks, each keeps its own ending" (wicks: OldWicks) {
  set_time_limit(480s)
  entry = json.decode_saved<Entry>(old_entry(wicks))
  from_left = wicks.sorted_by(((column, _, _)) => column)
  expect entry.design.mold.wicks
    == from_left.map(((column, thickness, _)) => WickPlan { column, thickness })
  expect entry.outcome.wicks
    == from_left.map(((_, thickness, state)) => WickEnd { thickness, state })
}
