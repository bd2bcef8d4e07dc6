// What's noted about a candle as it burns. It only looks at the candle, and never changes it.
import json { Json }
import ./candle { Candle }
import ./mold { Mold }
import ./report { Report, shares_of }
import ./thickness { Thickness }
import ./wick { State }

pub data WickEnd { thickness: Thickness, state: State }
pub WickEnd is Json

// How a trial stood at the moment when it ended, or was stopped.
pub data Outcome {
  breeze: F32,
  report: Report,
  wicks: List<WickEnd>,
  is_by_hand: Bool,
  is_stopped: Bool,
}

pub Outcome is Json

// `breeze` is the one that was set in the candle's first step. `ending` is how it ended, until it's
// relit and ends again.
pub type Trial {
  pub readonly mold: Mold,
  pub readonly breeze: F32 = 0,
  pub readonly burn_steps: Size = 0,
  pub readonly deepest_tunnel: Size = 0,
  pub readonly is_by_hand: Bool = false,
  pub readonly is_over: Bool = false,
  pub readonly ending: Outcome? = none,
}

pub fn Trial.new(mold: Mold) -> Trial { Trial { mold } }

// This is called after each of the candle's steps, with what was done in that step.
pub fn Trial.watch(edit self, candle: Candle, breeze: F32, has_tool: Bool, is_match_done: Bool) {
  spec has_flame = candle.wicks.any(wick => wick.state == :burning)
  claim @burn_steps == old @burn_steps + (if has_flame { 1 } else { 0 })
  claim @deepest_tunnel >= old @deepest_tunnel and identical(@mold, old @mold)
  claim @deepest_tunnel == old @deepest_tunnel or any wick in candle.wicks {
    wick.state == :burning and wick.is_walled_in(candle.body.wax, @deepest_tunnel)
  }

  claim every wick in candle.wicks {
    wick.state != :burning or not wick.is_walled_in(candle.body.wax, @deepest_tunnel + 1)
  }

  claim identical(@breeze, if candle.steps == 1 { breeze } else { old @breeze })
  claim @is_by_hand == (old @is_by_hand or has_tool or breeze != @breeze)

  // It ends at the first moment when it can, and nothing changes that ending but another.
  claim @is_over == (not has_flame and (is_match_done or old @is_over))
  claim if @is_over and not old @is_over {
    @ending is some(ending) and not ending.is_stopped and @is_told_by(ending, candle)
  } else {
    identical(@ending, old @ending)
  }

  if candle.steps == 1 { @breeze = breeze }
  if has_tool or breeze != @breeze { @is_by_hand = true }

  burning = candle.wicks.filter(wick => wick.state == :burning)
  for wick in burning {
    @deepest_tunnel = max(@deepest_tunnel, wick.tunnel(candle.body))
  }

  if not burning.is_empty() {
    @burn_steps += 1
    @is_over = false
  } else if is_match_done and not @is_over {
    @is_over = true
    @ending = @outcome(candle)
  }
}

// What there is to log if the trial is cut short now.
pub fn Trial.stopped(self, candle: Candle) -> Outcome? {
  claim (result is none) == (@is_over or @burn_steps == 0)
  claim if result is some(outcome) { outcome.is_stopped and @is_told_by(outcome, candle) }

  if @is_over or @burn_steps == 0 { none } else { @outcome(candle) }
}

// Whether an outcome has this trial's figures, and the candle's wax and wicks as they are now.
spec fn Trial.is_told_by(self, outcome: Outcome, candle: Candle) -> Bool {
  identical(outcome.breeze, @breeze)
    and outcome.is_by_hand == @is_by_hand
    and outcome.report.burn_steps == @burn_steps
    and outcome.report.deepest_tunnel == @deepest_tunnel
    and (match outcome.report.shares {
      some(shares) => shares.are_true_of(candle.body.wax, @mold)
      none => candle.body.wax.poured.total == 0
    })
    and outcome.wicks.size == candle.wicks.size
    and every k, wick in candle.wicks {
      outcome.wicks[k].thickness == wick.thickness and outcome.wicks[k].state == wick.state
    }
}

fn Trial.outcome(self, candle: Candle) -> Outcome {
  Outcome {
    breeze: @breeze,
    report: @report(candle),
    wicks: candle.wicks.map(wick => WickEnd { thickness: wick.thickness, state: wick.state }),
    is_by_hand: @is_by_hand,
    is_stopped: not @is_over,
  }
}

pub fn Trial.report(self, candle: Candle) -> Report {
  Report {
    burn_steps: @burn_steps,
    shares: shares_of(candle.body.wax, @mold),
    deepest_tunnel: @deepest_tunnel,
  }
}
