// A wick draws liquid wax up from its foot, and its flame has nothing else to burn.
import shading { Vec2, vec2 }
import ./body { Body }
import ./grid { Cell, Column, Row }
import ./thickness { Thickness }
import ./wax { Place, Wax, full, spoon_bowl }

pub type State = unlit | burning | drowned | starved

// A flame burns this fraction of what's in the wick at each step, so it follows the supply with a
// short lag.
const climb_steps = 24

// A flame can't live on fewer specks a step than this.
pub const least_fuel = 40

// Wax that lands on a pool seldom fills every chink, so 2 mm of air doesn't part the two.
const widest_chink = 2 * full

const tunnel_depth = 24
const tunnel_radius = 16
const tallest_break = 2

// The place in the wax's ledger for what has soaked into a wick.
pub type Fibers = Int where grid.cell_count <= it < spoon_bowl

// `tip` and `level` are the heights of the wick's end and of the wax that it stands in. `fuel` is
// how many specks its flame burned in the last step, and `foot_row` is the row that it then stood
// in.
pub type Wick {
  pub readonly column: Column,
  pub readonly thickness: Thickness,
  pub readonly fibers: Fibers,
  pub readonly tip: F32,
  pub readonly level: F32,
  pub readonly state: State = :unlit,
  pub readonly fuel: Size = 0,
  foot_row: Row = 0,
}
  claim if @state == :burning { @fuel >= least_fuel } else { @fuel == 0 }

pub fn Wick.new(column: Column, thickness: Thickness, fibers: Fibers, level: F32) -> Wick {
  Wick { column, thickness, fibers, tip: level + thickness.length, level }
}

pub fn Wick.point_at(self, height: F32) -> Vec2 { vec2(F32(@column) + 0.5, height) }

// Whether less than a hundredth of its usual length stands clear of wax at this level.
pub spec fn Wick.is_submerged_at(self, level: F32) -> Bool {
  not ((@tip - level) / @thickness.length * 100 >= 1)
}

// Wax that reaches the tip submerges a wick, and wax that's a fifth of a millimeter short doesn't.
pub proof fn submerged_means_covered(wick: Wick, level: F32) {
  require wick.tip.abs() <= 1000 and level.abs() <= 1000
  claim if level >= wick.tip { wick.is_submerged_at(level) }
  claim if level <= wick.tip - 0.2 { not wick.is_submerged_at(level) }
}

// The rule for one step, which took a wick from `before` to this. Its fibers held `soaked` specks
// at the start, and `left` at the end.
pub spec fn Wick.follows(self, before: Wick, has_match: Bool, soaked: Int, left: Int) -> Bool {
  supply = left + @fuel
  is_submerged = before.is_submerged_at(@level)
  can_draw = (before.state == :burning or has_match) and not is_submerged
  state = if can_draw and supply >= least_fuel * climb_steps {
    State.burning
  } else if before.state != :burning {
    before.state
  } else if is_submerged {
    State.drowned
  } else {
    State.starved
  }

  @state == state
    and @fuel == (if state == :burning { supply / climb_steps } else { 0 })
    and 0 <= supply - soaked <= (if can_draw { @thickness.thirst } else { 0 })
    and (@column, @thickness, @fibers) == (before.column, before.thickness, before.fibers)
}

pub fn Wick.step(edit self, edit body: Body, has_match: Bool) {
  spec old_foot = (old self).find_foot(old body)
  spec soaked = old body.wax.amount(old @fibers)
  claim @follows(old self, has_match, soaked, body.wax.amount(@fibers))
  claim identical(
    @level,
    F32(grid.row_of(old_foot)) + F32(F64(old body.wax.amount(old_foot)) / full),
  )
  claim @foot_row == grid.row_of(old_foot)
  claim body.wax.burned.total == old body.wax.burned.total + @fuel
  claim body.wax.poured == old body.wax.poured

  // A flame never rises across more than 2 mm of air, to stand in wax, drink it or drown.
  claim if old @state == :burning {
    air_between(old body.wax, @column, old @foot_row, @foot_row) <= 2 * full
  }

  // A wick that's out stays out until a match comes, and keeps its length.
  claim if old @state != :burning and not has_match { @state == old @state }
  claim if @state != :burning { identical(@tip, old @tip) }

  // Only a tunnel 24 mm deep chars a tip that's no longer than usual.
  claim identical(@tip, old @tip)
    or (old @tip - @level) / @thickness.length * 100 > 100
    or @is_walled_in(body.wax, 24)

  // A hot wick doesn't go thirsty while there's liquid at its foot.
  claim if (old @state == :burning or has_match) and not (old self).is_submerged_at(@level) {
    @supply(body.wax) - soaked
      >= min(100, min(old body.wax.liquid(old_foot) / 12, old body.wax.room(@fibers)))
  }

  // It takes only liquid, from around its foot, and nothing from another wick.
  claim every at: Place {
    at == @fibers or is_only_sipped(old body.wax, body.wax, at, old_foot)
  }

  foot = @find_foot(body)
  @foot_row = grid.row_of(foot)
  @level = F32(@foot_row) + F32(body.fullness(foot))
  bare_percent = ((@tip - @level) / @thickness.length * 100).to_int_clamped(0, 300)
  prove foot == old_foot
  prove (bare_percent == 0) == (old self).is_submerged_at(@level)
  @feed(edit body.wax, foot, bare_percent, has_match)

  // Wax can only climb so far, and the dry tip above that burns away, faster if it's long. A deep,
  // narrow tunnel traps heat, which chars the tip faster than a small flame lowers its pool.
  if @state == :burning and (bare_percent > 100 or @tunnel(body) >= tunnel_depth) {
    @tip -= 0.004 + 0.0002 * F32(max(bare_percent - 135, 0))
  }
}

// Whether a wall on each side rises at least this many millimeters from its pool.
pub spec fn Wick.is_walled_in(self, wax: Wax, depth: Int) -> Bool {
  @has_wall(wax, -1, depth) and @has_wall(wax, 1, depth)
}

// A wall may have breaks of up to 2 mm, so of any three rows under its top, one has wax.
spec fn Wick.has_wall(self, wax: Wax, side: Int, depth: Int) -> Bool {
  pool = @level.to_int_clamped(0, grid.height)
  depth <= 0 or any top in pool + depth..grid.height {
    has_wax_beside(wax, @column, top, side) and is_unbroken(wax, @column, pool, top, side)
  }
}

spec fn is_unbroken(wax: Wax, column: Column, low: Int, high: Int, side: Int) -> Bool {
  every row in low..high - 2 {
    has_wax_beside(wax, column, row, side)
      or has_wax_beside(wax, column, row + 1, side)
      or has_wax_beside(wax, column, row + 2, side)
  }
}

// Whether a row has a cell that's at least half solid, within 16 mm to one side of a column.
spec fn has_wax_beside(wax: Wax, column: Column, row: Int, side: Int) -> Bool {
  0 <= row < grid.height and any other: Column {
    1 <= (if side < 0 { column - other } else { other - column }) <= 16
      and wax.solid(grid.cell(other, row)) >= full / 2
  }
}

// How many millimeters deep its tunnel is.
pub fn Wick.tunnel(self, body: Body) -> Size {
  claim @is_walled_in(body.wax, result) and not @is_walled_in(body.wax, result + 1)

  min(@wall_height(body, -1), @wall_height(body, 1))
}

// How far the solid wax near it on one side rises from its pool.
fn Wick.wall_height(self, body: Body, side: Int) -> Size {
  proved require side == -1 or side == 1
  claim @has_wall(body.wax, side, result) and not @has_wall(body.wax, side, result + 1)

  pool = @level.to_int_clamped(0, grid.height)
  var top = pool - 1
  for row in pool..grid.height {
    invariant pool - 1 <= top < row and row - top <= tallest_break + 1
    invariant top < pool or has_wax_beside(body.wax, @column, top, side)
    invariant every gap in top + 1..row { not has_wax_beside(body.wax, @column, gap, side) }

    if has_wall_near(body, grid.cell(@column, row), side) { top = row }
    if row - top > tallest_break { break }
  }

  max(top - pool, 0)
}

fn has_wall_near(body: Body, at: Cell, side: Int) -> Bool {
  proved require side == -1 or side == 1
  claim result == has_wax_beside(body.wax, grid.column_of(at), grid.row_of(at), side)

  for distance in 1..=tunnel_radius {
    if body.is_firm(grid.beside(at, side * distance) else break) { return true }
  }

  false
}

// The top cell of the wax that the wick stands in.
fn Wick.find_foot(self, body: Body) -> Cell {
  spec tip_row = @tip.to_int_clamped(0, grid.height - 1)
  claim grid.column_of(result) == @column and grid.row_of(result) <= tip_row
  claim grid.row_of(result) == 0 or @can_stand_in(body.wax, grid.row_of(result))
  claim every row in grid.row_of(result) + 1..=tip_row { not @can_stand_in(body.wax, row) }

  var top: Row = @tip.to_int_clamped(0, grid.height - 1)
  if @state == :burning {
    // The pool may have sunk since the last step, and wax may have built up on it.
    pool = highest_standing(body, @column, min(@foot_row, top))
    top = last_before_break(body, @column, pool, top)
  }

  grid.cell(@column, highest_standing(body, @column, top))
}

// The highest row of wax in a column, up to `top`. A drop that's only falling past doesn't count.
fn highest_standing(body: Body, column: Column, top: Row) -> Row {
  claim result <= top and (result == 0 or has_standing_wax(body.wax, grid.cell(column, result)))
  claim every row in result + 1..=top { not has_standing_wax(body.wax, grid.cell(column, row)) }

  for row in reverse 0..=top {
    at = grid.cell(column, row)
    if body.is_firm(at) or (body.wax.amount(at) > 0 and is_borne_up(body, at)) { return row }
  }

  0
}

// The highest row, up to `top`, that has no more than a chink of air between it and row `pool`.
fn last_before_break(body: Body, column: Column, pool: Row, top: Row) -> Row {
  proved require pool <= top
  claim pool <= result <= top
  claim every row in pool..=top {
    (row <= result) == (air_between(body.wax, column, pool, row) <= widest_chink)
  }

  var air = 0
  for row in pool..top {
    air += body.wax.room(grid.cell(column, row))
    if air > widest_chink { return row }
  }

  top
}

// A falling splash can fill a cell or two, so one full cell below doesn't show that wax has landed.
fn is_borne_up(body: Body, at: Cell) -> Bool {
  for depth in 1..=3 {
    under = Cell.of(at - depth * grid.width) else break
    if body.wax.room(under) > 0 { return false }
    if body.is_firm(under) { break }
  }

  true
}

// A wick that's out can stand in any wax that has landed, but a flame only in its own pool.
spec fn Wick.can_stand_in(self, wax: Wax, row: Row) -> Bool {
  has_standing_wax(wax, grid.cell(@column, row)) and (@state != :burning or @is_in_pool(wax, row))
}

// Whether a row is joined, without a break, to the tray or to wax that's no higher than the foot
// was.
spec fn Wick.is_in_pool(self, wax: Wax, row: Row) -> Bool {
  any base in 0..=@foot_row {
    (base == 0 or has_standing_wax(wax, grid.cell(@column, base)))
      and air_between(wax, @column, base, row) <= widest_chink
  }
}

// The room in a column's cells, from row `low` up to just under row `high`.
spec fn air_between(wax: Wax, column: Column, low: Row, high: Row) -> Int {
  range_list(low, high).sum(row => wax.room(grid.cell(column, row)))
}

// Whether a cell is half full of solid wax, or has any wax with no air close under it.
spec fn has_standing_wax(wax: Wax, at: Cell) -> Bool {
  wax.solid(at) >= full / 2 or (wax.amount(at) > 0 and not has_air_under(wax, at))
}

// Whether there's room in one of the three cells below, with no solid wax in between.
spec fn has_air_under(wax: Wax, at: Cell) -> Bool {
  any depth in 1..=min(3, grid.row_of(at)) {
    wax.amount(at - depth * grid.width) < full
      and every nearer in 1..depth { wax.solid(at - nearer * grid.width) < full / 2 }
  }
}

// Whether a place is as it was, or is a cell at or just below the foot that has only lost liquid.
spec fn is_only_sipped(before: Wax, after: Wax, at: Place, foot: Cell) -> Bool {
  after.places[at] == before.places[at]
    or (at < grid.cell_count
      and is_around(at, foot)
      and after.places[at].solid == before.places[at].solid
      and after.liquid(at) <= before.liquid(at))
}

spec fn is_around(at: Cell, foot: Cell) -> Bool {
  (grid.column_of(at) - grid.column_of(foot)).abs() <= 1
    and 0 <= grid.row_of(foot) - grid.row_of(at) <= 2
}

// `bare_percent` is how much of its usual length stands clear of the wax, so it's submerged at 0.
fn Wick.feed(edit self, edit wax: Wax, foot: Cell, bare_percent: Size, has_match: Bool) {
  spec is_hot = old @state == :burning or has_match
  spec soaked = old wax.amount(old @fibers)

  // The flame's fuel is just what's burned, and is a fixed share of the wax that's in the wick.
  claim wax.burned.total == old wax.burned.total + @fuel
  claim if @state == :burning { @fuel == @supply(wax) / climb_steps }
  claim 0 <= @supply(wax) - soaked <= @thickness.thirst

  // It burns if, and only if, it's been lit and is neither submerged nor starved.
  claim (@state == :burning)
    == (is_hot and bare_percent > 0 and @supply(wax) >= least_fuel * climb_steps)
  claim if old @state == :burning and @state != :burning {
    @state == (if bare_percent == 0 { State.drowned } else { State.starved })
  }

  // A candle that's left unlit never wastes away.
  claim if not is_hot { @supply(wax) == soaked and wax.burned == old wax.burned }

  // The rest is what `step` needs to know.
  claim if bare_percent == 0 { @supply(wax) == soaked }
  claim if is_hot and bare_percent > 0 {
    @supply(wax) - soaked >= min(100, min(old wax.liquid(foot) / 12, old wax.room(@fibers)))
  }

  claim if old @state != :burning and @state != :burning { @state == old @state }
  claim identical(self, Wick { ..old self, state: @state, fuel: @fuel })
  claim wax.poured == old wax.poured
  claim every at: Place { at == @fibers or is_only_sipped(old wax, wax, at, foot) }

  is_drawing = bare_percent > 0 and (@state == :burning or has_match)
  if is_drawing {
    _ = wax.melt(@fibers, wax.solid(@fibers))
    draw_up(edit wax, foot, @fibers, @thickness.thirst * pull_percent(bare_percent) / 100)
  }

  ready = wax.liquid(@fibers) / climb_steps
  if is_drawing and ready >= least_fuel {
    (@state, @fuel) = (:burning, wax.burn(@fibers, ready))
    return
  }

  if @state == :burning {
    @state = if bare_percent == 0 { :drowned } else { :starved }
  }

  @fuel = 0
  _ = wax.freeze(@fibers, wax.liquid(@fibers))
}

// All that was in the wick after it drew up wax in the last step, and before its flame burned any.
spec fn Wick.supply(self, wax: Wax) -> Int { wax.amount(@fibers) + @fuel }

// A wick pulls hardest at its usual length. A stub has little room for wax to boil off, and a long
// one has far to lift it.
fn pull_percent(bare_percent: Size) -> Size {
  if bare_percent <= 100 { 30 + bare_percent * 70 / 100 } else { max(200 - bare_percent, 30) }
}

// A wick sips from the few cells around its foot, so a shallow pool gives a small flame.
fn draw_up(edit wax: Wax, foot: Cell, fibers: Fibers, wanted: Size) {
  claim 0 <= wax.liquid(fibers) - old wax.liquid(fibers) <= wanted
  claim wax.solid(fibers) == old wax.solid(fibers) and wax.burned == old wax.burned
  claim wax.liquid(fibers) - old wax.liquid(fibers)
    >= min(wanted, min(old wax.liquid(foot) / 12, old wax.room(fibers)))
  claim wax.poured == old wax.poured
  claim every at: Place { at == fibers or is_only_sipped(old wax, wax, at, foot) }

  var thirst = wanted
  for k, source in sources(foot) {
    invariant thirst == wanted - (wax.liquid(fibers) - old wax.liquid(fibers))
    invariant if k == 0 {
      wax.places == old wax.places
    } else {
      wanted - thirst >= min(wanted, min(old wax.liquid(foot) / 12, old wax.room(fibers)))
    }

    thirst -= wax.flow(source, fibers, min(thirst, wax.liquid(source) / 12))
  }
}

fn sources(foot: Cell) -> List<Cell> {
  claim result.first() == foot and result.all(at => is_around(at, foot))

  var found = List<Cell>()
  for depth in 0..3 {
    at = Cell.of(foot - depth * grid.width) else break
    for side in [0, -1, 1] { found.push(grid.beside(at, side) else continue) }
  }

  found
}
