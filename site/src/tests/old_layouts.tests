// A design or an entry that an older release saved still loads.
import json
import test_tabs { css, wait }
import ../rules/mold { Mold }
import ./page_helpers { log_in, open_design, pour_again, report_on, wick_sizes }

with test_tabs

// The Trio, as it was saved when wicks were kept in the order that they were set in.
fn old_trio() -> Text {
  mold = Mold(:trio, :sunset, :thick)
  wicks = [(90, "medium"), (144, "thick"), (36, "thin")].map(
    ((column, size)) => json.fill(`{"column":?,"thickness":?}`, column, size)
  )
  `{"shape":"trio","scheme":"sunset","thickness":"thick","mold":{"hollow":`
    + json.encode(mold.hollow)
    + `,"layers":`
    + json.encode(mold.layers.map(dye => "{dye.name}"))
    + `,"wicks":[`
    + wicks.join(",")
    + "]}}"
}

test "a design that was saved with its wicks out of order has them lit and listed from the left" {
  set_time_limit(480s)
  tab = open_design()
  tab.store(:unsent, "design", old_trio())
  tab.reload()
  wait(100ms)
  expect wick_sizes(tab) == ["Thin", "Medium", "Thick"]
  pour_again(tab)
  wait(3s)
  expect tab.texts(css(".readout li")).map(news => news.ends_with("flame")) == [true, false, false]

  for label in ["Design", "Trio", "Burn"] { tab.click(label) }
  wait(50ms)
  expect report_on(tab)[0] == "0:01"
}

test "an entry that was logged with its wicks out of order lists them from the left" {
  set_time_limit(480s)
  tab = open_design()
  entry = `{"order":1,"design":`
    + old_trio()
    + `,"outcome":{"breeze":0.2,"is_by_hand":false,"is_stopped":true,"report":{"burn_steps":27660,`
    + `"shares":{"burned":60,"spilled":5,"left":35},"deepest_tunnel":77},"wicks":[`
    + `{"thickness":"medium","state":"burning"},{"thickness":"thick","state":"starved"},`
    + `{"thickness":"thin","state":"drowned"}]}}`
  tab.store_file("trials/old", entry.bytes)
  tab.reload()
  expect log_in(tab) == [
    "Thin, drowned Medium, burning Thick, starved 20% to the right 7:41 60% 5% 35% 77 mm stopped",
  ]

  for label in ["Use this design", "Burn"] { tab.click(label) }
  wait(300ms)
  expect wick_sizes(tab) == ["Thin", "Medium", "Thick"]
}
