// What's noted about a candle as it burns. It only looks at the candle, and never changes it.
import ./candle { Candle }
import ./mold { Mold }
import ./report { Report, shares_of }

pub type Trial {
  pub readonly mold: Mold,
  pub readonly burn_steps: Size = 0,
  pub readonly deepest_tunnel: Size = 0,
}

pub fn Trial.new(mold: Mold) -> Trial { Trial { mold } }

// This is called after each of the candle's steps.
pub fn Trial.watch(edit self, candle: Candle) {
  spec has_flame = candle.wicks.any(wick => wick.state == :burning)
  claim @burn_steps == old @burn_steps + (if has_flame { 1 } else { 0 })
  claim @deepest_tunnel >= old @deepest_tunnel and identical(@mold, old @mold)

  burning = candle.wicks.filter(wick => wick.state == :burning)
  for wick in burning {
    @deepest_tunnel = wick.tunnel(candle.body, least: @deepest_tunnel)
  }

  if not burning.is_empty() { @burn_steps += 1 }
}

pub fn Trial.report(self, candle: Candle) -> Report {
  Report {
    burn_steps: @burn_steps,
    shares: shares_of(candle.body.wax, @mold),
    deepest_tunnel: @deepest_tunnel,
  }
}
