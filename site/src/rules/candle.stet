// A candle from its pouring to its last drop. This puts the other rules together.
import random { Rng }
import shading { Vec2 }
import ./blend { Dye }
import ./body { Body }
import ./collapse
import ./flame { Flame, height_for, lean_in }
import ./flow
import ./grid
import ./heat
import ./mold { Mold }
import ./wick { Wick }

pub const steps_per_second = 60

// Until it has a pool, a flame lives on the heat that runs down its wick to the solid wax. This is
// how much does in a step.
const heat_down_wick = 0.03

// A flame with less fuel than this creeps down even a tall wick, to reach the wax.
const hungry_fuel = 250

// A match heats wax as much as a flame that burns this many specks a step.
const match_fuel = 850
const match_reach: F32 = 9

// A ladle pours this many specks in a step, well above the melting point.
const ladleful = 6000
const ladle_warmth = 1.7

const steps_per_fall = 3

// What's being done to the candle. `draft` runs from -1, hard to the left, to 1.
pub data Influence { draft: F32 = 0, match_at: Vec2? = none, ladle: (Vec2, Dye)? = none }

pub type Candle {
  pub readonly body: Body,
  pub readonly wicks: List<Wick>,
  pub readonly steps: Int = 0,
  rng: Rng,
}

pub fn Candle.new(mold: Mold, seed: Int) -> Candle {
  var body = Body(), wicks = List<Wick>()
  for row in 0..grid.height { body.cast_row(mold, row) }
  for k, plan in mold.wicks {
    level = F32(mold.height_at(plan.column))
    wicks.push(Wick(plan.column, plan.thickness, grid.cell_count + k, level))
  }

  Candle { body, wicks, rng: random.new(seed) }
}

pub fn Candle.step(edit self, influence: Influence) {
  @steps += 1
  if influence.match_at is some(head) {
    match_flame(head, influence.draft).radiate(edit @body, match_fuel, edit @rng)
  }

  if influence.ladle is some((spout, dye)) and grid.cell_at(spout) is some(at) {
    @body.pour(at, dye, ladleful, ladle_warmth)
  }

  for edit wick in @wicks { burn(edit wick, edit @body, influence, edit @rng) }

  cells = @body.lively_cells(is_mirrored: @steps % 2 == 0)
  heat.step(edit @body, cells, influence.draft)
  flow.step(edit @body, cells, influence.draft, edit @rng)
  if @steps % steps_per_fall == 0 { collapse.step(edit @body) }
}

fn burn(edit wick: Wick, edit body: Body, influence: Influence, edit rng: Rng) {
  // The heat comes from a flame of the fuel's height, and is that fuel's heat.
  claim before Flame.radiate(flame, _, fuel, _) { fuel > 0 and flame.height == height_for(fuel) }

  has_match =
    influence.match_at is some(head) and (head - wick.point_at(wick.tip)).length() < match_reach
  wick.step(edit body, has_match)
  if wick.fuel > 0 {
    flame_on(wick, influence.draft).radiate(edit body, wick.fuel, edit rng)
  }

  is_near_wax = wick.tip - wick.level < wick.thickness.length * 1.4
  if has_match or (wick.fuel > 0 and (is_near_wax or wick.fuel < hungry_fuel)) {
    melt_foot(wick, edit body)
  }
}

fn melt_foot(wick: Wick, edit body: Body) {
  for depth in 0..2 {
    at = grid.cell_at(wick.point_at(wick.level - 0.01 - F32(depth))) else return
    if body.wax.solid(at) > 0 { body.add_heat(at, heat_down_wick) }
  }
}

// A flame wraps the end of its wick, and leaves a gap above the wax.
pub fn flame_on(wick: Wick, draft: F32) -> Flame {
  claim result.height == height_for(wick.fuel)

  root =
    wick.point_at(wick.level + (wick.tip - wick.level - wick.thickness.length * 0.7).clamp(0.5, 7))
  Flame { root, height: height_for(wick.fuel), lean: lean_in(draft) }
}

pub fn match_flame(head: Vec2, draft: F32) -> Flame {
  Flame { root: Vec2 { ..head, y: head.y - 2 }, height: 13, lean: lean_in(draft) }
}
