// The candle on the bench, and what the person is doing to it.
import shading { Vec2 }
import ./picture/smoke { Smoke }
import ./rules/blend { Dye }
import ./rules/candle { Candle, Influence, flame_on, match_flame, steps_per_second }
import ./rules/draft { Draft, Wind }
import ./rules/flame { Flame, height_for }
import ./rules/grid
import ./rules/mold { Mold }
import ./rules/spoon { Spoon }
import ./rules/trial { Trial }
import ./rules/wax { spoon_bowl }

pub table Tool | label: Str | hint: Str {
  blow         | "Blow"     | "Hold beside the candle to blow on it from that side."
  match        | "Match"    | "Hold it to a wick to light it, or near wax to melt it."
  ladle        | "Ladle"    | "Hold to dribble hot wax. Too much will drown the wick."
  spoon        | "Spoon"    | "Hold it in liquid wax to fill it, and let go to tip it out."
  build        | "Build"    | "Draw on the picture to add to the mold."
  carve        | "Carve"    | "Draw on the candle to cut it away."
  dye          | "Dye"      | "Touch the candle to color the layer at that height."
  wick         | "Wick"     | "Touch the candle to set a wick, up to five, or to pull one out."
}

// draft.stet says what a `breeze` is. `speed` is how many steps the candle takes in a tick.
pub data Settings { tool: Tool = :blow, dye: Dye = :jade, breeze: F32 = 0, speed: Int = 1 }

// The first match lights a new candle by itself, and spends this long at each wick.
const lighting_steps = 2 * steps_per_second

// A tall window shows more than the grid, and the ladle can't pour from above that.
const highest_spout: F32 = F32(grid.height) - 0.5

// A candle that's to be burned is `pouring`, and then `poured` for good, which is when the first
// match comes. A `preview` stays one, and gets no first match.
type Stage = preview | pouring(level: Int, top: Int) | poured

// `first_match_steps` counts the steps that the first match has had, to go down the row of wicks.
// `draft` is the one in the candle's last step. `influence` has the one that's shown, which goes on
// gusting during a pause. `spoon_at` is where the spoon was last held, which is where it tips out.
pub type Studio {
  pub readonly candle: Candle,
  pub readonly trial: Trial,
  pub readonly influence: Influence = Influence {},
  pub readonly smoke: Smoke = Smoke(),
  stage: Stage = :preview,
  first_match_steps: Int = 0,
  draft: Draft = Draft.even(0),
  spoon_at: grid.Cell = 0,
  ticks: Int = 0,
}

// A finished candle that stands unlit, as the preview of a design does.
pub fn Studio.new(mold: Mold) -> Studio {
  claim result.candle.body.is_cast_up_to(grid.cell_count, mold)

  Studio { candle: Candle(mold, 1), trial: Trial(mold) }
}

// A candle that fills from the bottom up, and then has each of its wicks lit.
pub fn Studio.pouring(mold: Mold) -> Studio {
  claim result.candle.body.is_cast_up_to(grid.cell_count, mold)

  Studio { candle: Candle(mold, 1), trial: Trial(mold), stage: :pouring(0, mold.height()) }
}

// The first candle is already alight, so that there's something to watch at once.
pub fn Studio.alight(mold: Mold) -> Studio {
  var studio = Studio { candle: Candle(mold, 1), trial: Trial(mold), stage: :poured }
  for _ in 0..8 * steps_per_second { studio.tick(Settings {}, none) }
  studio
}

// How far up the wax has reached, while it's being poured.
pub fn Studio.pour_level(self) -> Int? {
  if @stage is :pouring(level, _) { level } else { none }
}

// Seconds, for things that only sway and flicker.
pub fn Studio.time(self) -> F32 { seconds_in(@ticks) }

// Steps and ticks both come 60 to a second. It wraps each hour, to stay precise.
fn seconds_in(count: Int) -> F32 { F32(count % (3600 * steps_per_second)) / steps_per_second }

// `hand` is where the person is pressing, if they are.
pub fn Studio.tick(edit self, settings: Settings, hand: Vec2?) {
  spec is_pressed = hand is not none
  spec holds_match = is_pressed and settings.tool == :match
  spec pace = max(settings.speed, 0)

  // Once it's poured, the candle keeps the chosen pace. So does the first match, which waits only
  // while the person has the match.
  claim if (old self).pour_level() is none {
    @candle.steps == old @candle.steps + pace
      and @first_match_steps == old @first_match_steps + (if holds_match { 0 } else { pace })
  }

  // A pause changes nothing in the candle.
  claim if settings.speed == 0 {
    identical(@candle, old @candle) and @pour_level() == (old self).pour_level()
  }

  // Nor does it change how the candle will burn, or its trial, whatever is done meanwhile.
  claim if settings.speed == 0 { @burns_like(old self) }

  // A tool that's held while the candle's time runs marks its trial as by hand, for good.
  claim if old @trial.is_by_hand or (is_pressed and @candle.steps > old @candle.steps) {
    @trial.is_by_hand
  }

  // Wax is only added while the ladle is held, and then only in the chosen color.
  claim every dye: Dye {
    (is_pressed and settings.tool == :ladle and dye == settings.dye)
      or @candle.body.wax.poured.of(dye) == old @candle.body.wax.poured.of(dye)
  }

  // The spoon gains wax only while it's held, and loses it only while it isn't.
  spec had = old @candle.body.wax.liquid(spoon_bowl)
  claim if is_pressed and settings.tool == :spoon {
    @candle.body.wax.liquid(spoon_bowl) >= had
  } else {
    @candle.body.wax.liquid(spoon_bowl) <= had
  }

  // Once each wick has had its first match, only the person's match lights one.
  claim if old @first_match_steps >= old @candle.wicks.size * lighting_steps and not holds_match {
    every k, wick in @candle.wicks {
      wick.state != :burning or (old @candle.wicks)[k].state == :burning
    }
  }

  @ticks += 1
  if @stage is :pouring(level, top) {
    if settings.speed > 0 {
      @stage = if level < top { :pouring(level + 1, top) } else { :poured }
    }

    return
  }

  if settings.speed == 0 {
    @influence = @influence_after(@influence.draft, @time(), settings, hand)
  }

  for _ in 0..settings.speed { @step(settings, hand) }
  @smoke.tick(@candle.wicks, @influence.draft, @time())
}

// A spoon can be moved and let go with no step in between, as in a pause or at the end of a quick
// stroke. It has to tip out there all the same.
pub fn Studio.carry_spoon(edit self, to: Vec2) {
  claim identical(self, Studio { ..old self, spoon_at: grid.cell_nearest(to) })

  @spoon_at = grid.cell_nearest(to)
}

// All that reaches the candle goes by its own clock, so that it burns the same at any speed.
fn Studio.step(edit self, settings: Settings, hand: Vec2?) {
  // An empty spoon that isn't held plays no part in the candle's step.
  claim before Candle.step(candle, influence) {
    influence.spoon is none
      or candle.body.wax.liquid(spoon_bowl) > 0
      or (hand is not none and settings.tool == :spoon)
  }

  @influence = @influence_after(@draft, seconds_in(@candle.steps), settings, hand)
  @draft = @influence.draft
  if hand is none or settings.tool != :match { @first_match_steps += 1 }
  if @influence.spoon is some(:held(at)) { @carry_spoon(at) }
  @candle.step(@influence)
  is_match_done = @first_match_steps >= @candle.wicks.size * lighting_steps
  @trial.watch(@candle, settings.breeze, hand is not none, is_match_done)
}

// Whether two studios differ only in what's there to be seen.
pub spec fn Studio.burns_like(self, other: Studio) -> Bool {
  identical(other, Studio {
    ..self,
    influence: other.influence,
    smoke: other.smoke,
    ticks: other.ticks,
  })
}

// Two candles that are alike are still alike after a step in the same breeze, whatever the speed,
// the tool that's chosen and the time that they've been on show. This is only here to be proved.
pub fn step_alike(edit one: Studio, edit other: Studio, settings: Settings, breeze: F32) {
  proved require one.burns_like(other)
  claim one.burns_like(other)

  one.step(Settings { breeze }, none)
  other.step(Settings { ..settings, breeze }, none)
}

// What's done to the candle next, if `draft` has been blowing until now. The gusts go by `seconds`,
// which is the candle's own time in a step, and its time on show in a pause.
fn Studio.influence_after(
  self,
  draft: Draft,
  seconds: F32,
  settings: Settings,
  hand: Vec2?,
) -> Influence {
  var influence = Influence { match_at: @next_to_light(), spoon: @left_to_tip() }
  var wind = Wind(settings.breeze)
  if hand is some(at) {
    match settings.tool {
      :blow => wind.add_breath(at, @candle.wicks)
      :match => influence.match_at = at
      :ladle => influence.ladle = (Vec2 { ..at, y: min(at.y, highest_spout) }, settings.dye)
      :spoon => influence.spoon = :held(at)
      :build | :carve | :dye | :wick => {}
    }
  }

  Influence { ..influence, draft: draft.gusting(wind, seconds) }
}

fn Studio.next_to_light(self) -> Vec2? {
  if @stage != :poured { return none }
  wick = try @candle.wicks.get(@first_match_steps / lighting_steps)
  wick.point_at(wick.tip)
}

// Unless it's held, a spoon that has any wax tips it out, whichever tool is chosen by then.
fn Studio.left_to_tip(self) -> Spoon? {
  if @candle.body.wax.liquid(spoon_bowl) > 0 { :tipped(@spoon_at) } else { none }
}

pub fn Studio.flames(self) -> List<Flame> {
  // Each wick that's burning wax has a flame of that fuel's height, and only the match has another.
  spec fed = @candle.wicks.filter(wick => wick.fuel > 0)
  claim result.size == fed.size + (if @influence.match_at is none { 0 } else { 1 })
  claim every k, wick in fed { result[k].height == height_for(wick.fuel) }

  burning = @candle.wicks.filter(wick => wick.state == :burning)

  // A wick has fuel just when it's burning.
  prove identical(burning, fed)
  var flames = burning.map(wick => flame_on(wick, @influence.draft))
  if @influence.match_at is some(head) { flames.push(match_flame(head, @influence.draft)) }
  flames
}
