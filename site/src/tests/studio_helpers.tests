// The ways to run a studio without the page, which several subjects' tests share.
import shading { Vec2 }
import ../rules/candle { steps_per_second }
import ../rules/mold { Mold }
import ../rules/trial { Outcome }
import ../studio { Settings, Studio }

// Settings for a test to generate. This breeze is in tenths, as the slider's steps are.
pub type Breeze = Int where -10 <= it <= 10
pub type Speed = Int where 0 <= it <= 8

// The mold is full, and the candle hasn't yet taken a step.
pub fn poured(mold: Mold) -> Studio {
  var studio = Studio.pouring(mold)
  while studio.pour_level() is not none { studio.tick(Settings {}, none) }
  studio
}

// The chosen tool is held at `hand` all the while, if that's given.
pub fn run(
  edit studio: Studio,
  seconds: Int,
  settings: Settings = Settings {},
  hand: Vec2? = none,
) {
  run_ticks(edit studio, seconds * steps_per_second, settings, hand)
}

pub fn run_ticks(
  edit studio: Studio,
  ticks: Int,
  settings: Settings = Settings {},
  hand: Vec2? = none,
) {
  for _ in 0..ticks { studio.tick(settings, hand) }
}

pub fn burn_out(edit studio: Studio, settings: Settings = Settings {}) -> Outcome {
  while not studio.trial.is_over { studio.tick(settings, none) }
  studio.trial.ending else panic("it's over")
}
