// The thread of smoke from a wick that has just gone out. It's only for show, and holds no wax.
import shading { Quad, Rgba, Vec2, noise, rgb, smoothstep, vec2 }
import ../rules/draft { Draft }
import ../rules/wax { max_wicks }
import ../rules/wick { Wick }

const smolder_ticks = 420
const puff_ticks = 220

// `age` runs from 0 to 1.
pub data Puff { at: Vec2, density: F32, age: F32 = 0 }

// Each wick's ember is 1 while it burns, and then fades to 0.
pub type Smoke { pub readonly puffs: List<Puff> = [], embers: [F32; max_wicks] = [0; max_wicks] }

pub fn Smoke.new() -> Smoke { Smoke {} }

pub fn Smoke.tick(edit self, wicks: [Wick], draft: Draft, time: F32) {
  for k, wick in wicks {
    @embers[k] = if wick.state == :burning { 1 } else { max(@embers[k] - 1.0 / smolder_ticks, 0) }
    if 0 < @embers[k] < 1 {
      @puffs.push(Puff { at: wick.point_at(wick.tip), density: @embers[k] })
    }
  }

  for edit puff in @puffs {
    curl = noise(vec2(puff.at.y * 0.09 - time * 1.5, time * 0.3)) - 0.5
    puff.at += vec2(draft.at(puff.at) * 0.5 + curl * puff.age * 1.8, 0.36)
    puff.age += 1.0 / puff_ticks
  }

  @puffs.retain(puff => puff.age < 1)
}

pub fn Puff.quad(self) -> Quad { Quad.square(@at, 1 + @age * 4) }

pub fn Puff.color_at(self, uv: Vec2) -> Rgba {
  thinning = (1 - @age) / (1 + @age * 5)
  rgb(0.3, 0.33, 0.4)
    .with_alpha(smoothstep(0.5, 0, (uv - 0.5).length()) * @density * thinning * 0.4)
}
