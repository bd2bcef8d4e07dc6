// Feeding a flame. A wick draws liquid wax up from its foot, and its flame has nothing else to
// burn.
part of wick

// A flame burns this fraction of what's in the wick at each step, so it follows the supply with a
// short lag.
const climb_steps = 24

// A flame can't live on fewer specks a step than this.
pub const least_fuel = 40

// Until it has a pool, a flame lives on the heat that runs down its wick to the solid wax. This is
// how much does in a step.
const heat_down_wick = 0.03

// A flame with less fuel than this creeps down even a tall wick, to reach the wax.
const hungry_fuel = 250

// `bare_percent` is how much of its usual length stands clear of the wax, so it's submerged at 0.
fn Wick.feed(edit self, edit wax: Wax, foot: Cell, bare_percent: Size, has_match: Bool) {
  spec is_hot = old @state == :burning or has_match
  spec soaked = old wax.amount(old @fibers)

  // The flame's fuel is just what's burned, and is a fixed share of the wax that's in the wick.
  claim wax.burned.total == old wax.burned.total + @fuel
  claim if @state == :burning { @fuel == @supply(wax) / climb_steps }
  claim 0 <= @supply(wax) - soaked <= @thickness.thirst

  // It burns if, and only if, it's been lit and is neither submerged nor starved.
  claim (@state == :burning)
    == (is_hot and bare_percent > 0 and @supply(wax) >= least_fuel * climb_steps)
  claim if old @state == :burning and @state != :burning {
    @state == (if bare_percent == 0 { State.drowned } else { State.starved })
  }

  // A candle that's left unlit never wastes away.
  claim if not is_hot { @supply(wax) == soaked and wax.burned == old wax.burned }

  // The rest is what `step` needs to know.
  claim if bare_percent == 0 { @supply(wax) == soaked }
  claim if is_hot and bare_percent > 0 {
    @supply(wax) - soaked >= min(100, min(old wax.liquid(foot) / 12, old wax.room(@fibers)))
  }

  claim if old @state != :burning and @state != :burning { @state == old @state }
  claim identical(self, Wick { ..old self, state: @state, fuel: @fuel })
  claim wax.poured == old wax.poured
  claim every at: Place { at == @fibers or is_only_sipped(old wax, wax, at, foot) }

  is_drawing = bare_percent > 0 and (@state == :burning or has_match)
  if is_drawing {
    _ = wax.melt(@fibers, wax.solid(@fibers))
    draw_up(edit wax, foot, @fibers, @thickness.thirst * pull_percent(bare_percent) / 100)
  }

  ready = wax.liquid(@fibers) / climb_steps
  if is_drawing and ready >= least_fuel {
    (@state, @fuel) = (:burning, wax.burn(@fibers, ready))
    return
  }

  if @state == :burning {
    @state = if bare_percent == 0 { :drowned } else { :starved }
  }

  @fuel = 0
  _ = wax.freeze(@fibers, wax.liquid(@fibers))
}

// A wick pulls hardest at its usual length. A stub has little room for wax to boil off, and a long
// one has far to lift it.
fn pull_percent(bare_percent: Size) -> Size {
  if bare_percent <= 100 { 30 + bare_percent * 70 / 100 } else { max(200 - bare_percent, 30) }
}

// A wick sips from the few cells around its foot, so a shallow pool gives a small flame.
fn draw_up(edit wax: Wax, foot: Cell, fibers: Fibers, wanted: Size) {
  claim 0 <= wax.liquid(fibers) - old wax.liquid(fibers) <= wanted
  claim wax.solid(fibers) == old wax.solid(fibers) and wax.burned == old wax.burned
  claim wax.liquid(fibers) - old wax.liquid(fibers)
    >= min(wanted, min(old wax.liquid(foot) / 12, old wax.room(fibers)))
  claim wax.poured == old wax.poured
  claim every at: Place { at == fibers or is_only_sipped(old wax, wax, at, foot) }

  var thirst = wanted
  for k, source in sources(foot) {
    invariant thirst == wanted - (wax.liquid(fibers) - old wax.liquid(fibers))
    invariant if k == 0 {
      wax.places == old wax.places
    } else {
      wanted - thirst >= min(wanted, min(old wax.liquid(foot) / 12, old wax.room(fibers)))
    }

    thirst -= wax.flow(source, fibers, min(thirst, wax.liquid(source) / 12))
  }
}

fn sources(foot: Cell) -> List<Cell> {
  claim result.first() == foot and result.all(at => is_around(at, foot))

  var found = List<Cell>()
  for depth in 0..3 {
    at = grid.rows_below(foot, depth) else break
    for side in [0, -1, 1] { found.push(grid.beside(at, side) else continue) }
  }

  found
}

// Heat runs down a wick from a match, or from a flame that's near the wax or hungry.
pub fn Wick.melt_down(self, edit body: Body, has_match: Bool) {
  is_near_wax = @tip - @level < @thickness.length * 1.4
  if has_match or (@fuel > 0 and (is_near_wax or @fuel < hungry_fuel)) {
    @melt_plug(edit body)
    @melt_foot(edit body)
  }
}

// Wax can set across the shaft that a hungry flame bores, and would shut it in. The heat that runs
// down the wick passes through that on its way.
fn Wick.melt_plug(self, edit body: Body) {
  top = min(@tip, @level + @thickness.length).to_int_clamped(0, grid.height - 1)
  for row in @level.ceil().to_int_clamped(0, grid.height)..=top {
    at = grid.cell(@column, row)
    if body.is_firm(at) { body.add_heat(at, heat_down_wick) }
  }
}

fn Wick.melt_foot(self, edit body: Body) {
  for depth in 0..2 {
    at = grid.cell_at(@point_at(@level - 0.01 - F32(depth))) else return
    if body.wax.solid(at) > 0 { body.add_heat(at, heat_down_wick) }
  }
}

// The terms that the claims are stated in.

// All that was in the wick after it drew up wax in the last step, and before its flame burned any.
spec fn Wick.supply(self, wax: Wax) -> Int { wax.amount(@fibers) + @fuel }

// Whether a place is as it was, or is a cell at or just below the foot that has only lost liquid.
spec fn is_only_sipped(before: Wax, after: Wax, at: Place, foot: Cell) -> Bool {
  after.places[at] == before.places[at]
    or (at < grid.cell_count
      and is_around(at, foot)
      and after.places[at].solid == before.places[at].solid
      and after.liquid(at) <= before.liquid(at))
}

spec fn is_around(at: Cell, foot: Cell) -> Bool {
  (grid.column_of(at) - grid.column_of(foot)).abs() <= 1
    and 0 <= grid.row_of(foot) - grid.row_of(at) <= 2
}
