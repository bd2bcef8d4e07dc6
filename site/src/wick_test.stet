// Burns a design with each size of wick in turn. That's done in a worker, which has its own copy of
// the mold and can't reach the design or the candle on the bench.
import json
import worker
import ./design { Design }
import ./rules/candle { steps_per_second }
import ./rules/report { Report }
import ./rules/thickness { Thickness }
import ./tally
import ./trial_log
import ./unseen

const most_steps = 30 * 60 * steps_per_second
const ticks_between_reports = 5 * steps_per_second

var thickness = Thickness.thin
var so_far = Report {}
var has_no_worker = false

action try_all_wicks(chosen: Design, breeze: F32) {
  skip if running

  @has_no_worker = false
  for size in Thickness.all {
    (@thickness, @so_far) = (size, Report {})
    await burn(chosen.with_wicks(size), breeze)
    if @has_no_worker { return }
  }
}

fn burn(tried: Design, breeze: F32) {
  mold_json = json.encode(tried.mold)
  var rig = await worker.keep(() => unseen.pour(mold_json, breeze, most_steps)) else {
    @has_no_worker = true
    return
  }

  loop {
    (outcome, report) = await rig.run((edit kept) => {
      ending = unseen.burn(edit kept, ticks_between_reports)
      (ending, unseen.report_on(kept))
    })

    @so_far = report
    if outcome is some(ending) {
      _ = trial_log.add(tried, ending)
      return
    }
  }
}

fn start(breeze: F32) {
  try_all_wicks(design.snapshot(), breeze)
  Window.focus("cancel-wick-test")
}

fn cancel() {
  try_all_wicks.stop()
  Window.focus("start-wick-test")
}

pub view Start(breeze: F32) {
  live can_burn = design.current.has_wax_and_wick()

  <div class="row">
    <button
      id="start-wick-test"
      class="primary"
      disabled={try_all_wicks.running or not @can_burn}
      on.click={start(breeze)}
    >
      "Try all three wicks"
    </button>
    <span class="hint">
      if @can_burn {
        "In the draft that's set on the Burn tab: {tally.describe_breeze(breeze).lower_ascii()}."
      } else {
        "The design needs wax and a wick."
      }
    </span>
  </div>
}

pub view Progress() {
  if try_all_wicks.running {
    <div class="wick-test row">
      <span role="status">
        "Trying the {@thickness.name} wick, {Int(@thickness) + 1} of {Thickness.all.size}"
      </span>
      <span class="number">{tally.clock(@so_far.burn_steps)}</span>
      <progress
        aria-label="Wick test"
        max={100 * Thickness.all.size}
        value={100 * Int(@thickness) + (@so_far.shares?.burned else 0)}
      ></progress>
      <button id="cancel-wick-test" class="small" on.click={cancel()}>"Cancel"</button>
    </div>
  }
  if @has_no_worker {
    <p role="alert" class="alert danger">
      "The wick test couldn't be loaded. Check your connection, and try again."
    </p>
  }
}
