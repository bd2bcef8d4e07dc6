// A trial that nobody watches or touches. The page runs this as Wasm, which gets the same answers
// as its JavaScript does, and much sooner.
import json
import ./rules/mold { Mold }
import ./rules/report { Report }
import ./rules/trial { Outcome }
import ./studio { Settings, Studio }

// Where such a trial burns, well away from the candle on the bench.
pub unique type Rig { studio: Studio, breeze: F32, most_steps: Size }

// A mold keeps its parts to itself, so it can only be passed to Wasm as JSON.
export fn pour(mold_json: Str, breeze: F32, most_steps: Size) -> Rig {
  mold = json.try_decode<Mold>(mold_json) else panic("it was written from a mold")
  Rig { studio: Studio.pouring(mold), breeze, most_steps }
}

// Gives the outcome, if these ticks bring the trial to its end or the candle to its most steps.
export fn burn(edit rig: Rig, ticks: Size) -> Outcome? {
  edit studio = rig.studio
  for _ in 0..ticks {
    studio.tick(Settings { breeze: rig.breeze }, none)
    if studio.trial.is_over { return studio.trial.ending }
    if studio.candle.steps >= rig.most_steps { return studio.trial.stopped(studio.candle) }
  }

  none
}

export fn report_on(rig: Rig) -> Report { rig.studio.trial.report(rig.studio.candle) }
