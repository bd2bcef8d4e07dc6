// A wick draws liquid wax up from its foot, and its flame has nothing else to burn.
import shading { Vec2, vec2 }
import ./body { Body }
import ./flow
import ./grid { Cell, Column }
import ./thickness { Thickness }
import ./wax { Wax, place_count }

pub type State = unlit | burning | drowned | starved

// A flame burns this fraction of what's in the wick at each step, so it follows the supply with a
// short lag.
const climb_steps = 24

// A flame can't live on fewer specks a step than this.
pub const least_fuel = 40

const tunnel_depth = 24
const tunnel_radius = 16

// The place in the wax's ledger for what has soaked into a wick.
pub type Fibers = Int where grid.cell_count <= it < place_count

// `tip` and `level` are the heights of the wick's end and of the wax that it stands in. `fuel` is
// how many specks its flame burned in the last step.
pub type Wick {
  pub readonly column: Column,
  pub readonly thickness: Thickness,
  pub readonly fibers: Fibers,
  pub readonly tip: F32,
  pub readonly level: F32,
  pub readonly state: State = :unlit,
  pub readonly fuel: Size = 0,
}
  claim if @state == :burning { @fuel >= least_fuel } else { @fuel == 0 }

pub fn Wick.new(column: Column, thickness: Thickness, fibers: Fibers, level: F32) -> Wick {
  Wick { column, thickness, fibers, tip: level + thickness.length, level }
}

pub fn Wick.point_at(self, height: F32) -> Vec2 { vec2(F32(@column) + 0.5, height) }

pub fn Wick.step(edit self, edit body: Body, has_match: Bool) {
  claim body.wax.burned.total == old body.wax.burned.total + @fuel

  foot = @find_foot(body)
  @level = F32(grid.row_of(foot)) + F32(body.fullness(foot))
  bare_percent = ((@tip - @level) / @thickness.length * 100).to_int_clamped(0, 300)
  @feed(edit body.wax, foot, bare_percent, has_match)

  // Wax can only climb so far, and the dry tip above that burns away, faster if it's long.
  if @state == :burning and (bare_percent > 100 or @is_deep_in_tunnel(body)) {
    @tip -= 0.004 + 0.0002 * F32(max(bare_percent - 135, 0))
  }
}

// A deep, narrow tunnel traps heat, which chars the tip faster than a small flame lowers its pool.
fn Wick.is_deep_in_tunnel(self, body: Body) -> Bool {
  overhead = grid.cell_at(@point_at(@level + tunnel_depth)) else return false
  [-1, 1].all(side => has_wall_near(body, overhead, side))
}

fn has_wall_near(body: Body, at: Cell, side: Int) -> Bool {
  for distance in 1..=tunnel_radius {
    if body.is_firm(grid.beside(at, side * distance) else break) { return true }
  }

  false
}

// The highest cell of wax on the wick. A drop that's only falling past doesn't count.
fn Wick.find_foot(self, body: Body) -> Cell {
  for row in reverse 0..=@tip.to_int_clamped(0, grid.height - 1) {
    at = grid.cell(@column, row)
    if body.is_firm(at) or (body.wax.amount(at) > 0 and flow.is_resting(body, at)) { return at }
  }

  grid.cell(@column, 0)
}

// `bare_percent` is how much of its usual length stands clear of the wax, so it's submerged at 0.
fn Wick.feed(edit self, edit wax: Wax, foot: Cell, bare_percent: Size, has_match: Bool) {
  spec is_hot = old @state == :burning or has_match
  spec soaked = old wax.amount(old @fibers)

  // The flame's fuel is just what's burned, and is a fixed share of the wax that's in the wick.
  claim wax.burned.total == old wax.burned.total + @fuel
  claim if @state == :burning { @fuel == @supply(wax) / climb_steps }
  claim 0 <= @supply(wax) - soaked <= @thickness.thirst

  // It burns if, and only if, it's been lit and is neither submerged nor starved.
  claim (@state == :burning)
    == (is_hot and bare_percent > 0 and @supply(wax) >= least_fuel * climb_steps)
  claim if old @state == :burning and @state != :burning {
    @state == (if bare_percent == 0 { State.drowned } else { State.starved })
  }

  // A candle that's left unlit never wastes away.
  claim if not is_hot { @supply(wax) == soaked and wax.burned == old wax.burned }

  is_drawing = bare_percent > 0 and (@state == :burning or has_match)
  if is_drawing {
    _ = wax.melt(@fibers, wax.solid(@fibers))
    draw_up(edit wax, foot, @fibers, @thickness.thirst * pull_percent(bare_percent) / 100)
  }

  ready = wax.liquid(@fibers) / climb_steps
  if is_drawing and ready >= least_fuel {
    (@state, @fuel) = (:burning, wax.burn(@fibers, ready))
    return
  }

  if @state == :burning {
    @state = if bare_percent == 0 { :drowned } else { :starved }
  }

  @fuel = 0
  _ = wax.freeze(@fibers, wax.liquid(@fibers))
}

// All that was in the wick after it drew up wax in the last step, and before its flame burned any.
spec fn Wick.supply(self, wax: Wax) -> Int { wax.amount(@fibers) + @fuel }

// A wick pulls hardest at its usual length. A stub has little room for wax to boil off, and a long
// one has far to lift it.
fn pull_percent(bare_percent: Size) -> Size {
  if bare_percent <= 100 { 30 + bare_percent * 70 / 100 } else { max(200 - bare_percent, 30) }
}

// A wick sips from the few cells around its foot, so a shallow pool gives a small flame.
fn draw_up(edit wax: Wax, foot: Cell, fibers: Fibers, wanted: Size) {
  claim 0 <= wax.liquid(fibers) - old wax.liquid(fibers) <= wanted
  claim wax.solid(fibers) == old wax.solid(fibers) and wax.burned == old wax.burned

  var thirst = wanted
  for source in sources(foot) {
    thirst -= wax.flow(source, fibers, min(thirst, wax.liquid(source) / 12))
  }
}

fn sources(foot: Cell) -> List<Cell> {
  var found = List<Cell>()
  for depth in 0..3 {
    at = Cell.of(foot - depth * grid.width) else break
    for side in [0, -1, 1] { found.push(grid.beside(at, side) else continue) }
  }

  found
}
