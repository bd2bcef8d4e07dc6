// The candle that the person watches burn, and its entry in the log.
import ./controls { Pour }
import ./studio { Studio }
import ./trial_log { Clerk }

// There's a clerk only if the candle is a trial.
pub type Bench { pub studio: Studio, pub readonly pour_number: Int, clerk: Clerk? }

// The candle that's alight when the page opens isn't a trial.
pub fn Bench.new(first: Pour) -> Bench {
  Bench { studio: Studio.alight(first.design.mold), pour_number: first.number, clerk: none }
}

// The last candle's trial is logged as stopped, if this cuts it short.
pub fn Bench.replace_candle(edit self, pour: Pour) {
  if edit @clerk is some(clerk) { clerk.log(@studio.trial.stopped(@studio.candle)) }
  @studio = Studio.pouring(pour.design.mold)
  @pour_number = pour.number
  @clerk = if pour.design.mold.has_wax_and_wick() { Clerk(pour.design) } else { none }
}

// This does nothing unless the trial has an ending that isn't yet in the log.
pub fn Bench.log_ending(edit self) {
  if edit @clerk is some(clerk) { clerk.log(@studio.trial.ending) }
}
