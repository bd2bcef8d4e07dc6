// The candle on the bench, and what the person is doing to it.
import ./rules/candle { Candle, Influence, flame_on, steps_per_second }
import ./rules/flame { Flame }
import ./rules/mold { Mold }

pub type Studio { pub readonly candle: Candle, pub readonly draft: F32 = 0, ticks: Int = 0 }

// The first candle is already alight, so that there's something to watch at once.
pub fn Studio.new() -> Studio {
  var candle = Candle(Mold(:pillar, :sunset, :thick), 1)
  tip = candle.wicks[0].point_at(candle.wicks[0].tip)
  for _ in 0..2 * steps_per_second { candle.step(Influence { match_at: tip }) }
  for _ in 0..6 * steps_per_second { candle.step(Influence {}) }
  Studio { candle }
}

// Seconds, for things that only sway and flicker. It wraps each hour, to stay precise.
pub fn Studio.time(self) -> F32 { F32(@ticks % (3600 * steps_per_second)) / steps_per_second }

pub fn Studio.tick(edit self) {
  @ticks += 1
  @candle.step(Influence { draft: @draft })
}

pub fn Studio.flames(self) -> List<Flame> {
  @candle.wicks.filter(wick => wick.state == :burning).map(wick => flame_on(wick, @draft))
}
