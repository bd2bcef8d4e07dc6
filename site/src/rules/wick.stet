// A wick, and what it does in a step: it finds its foot, feeds its flame, and may lose some of its
// tip.
import shading { Vec2, vec2 }
import ./body { Body }
import ./grid { Cell, Column, Row }
import ./thickness { Thickness }
import ./wax { Place, Wax, full, spoon_bowl }

part wick/feeding, wick/foot, wick/tunnel

pub type State = unlit | burning | drowned | starved

// A tunnel that's this many millimeters deep chars the tip.
const tunnel_depth = 24

// A tip that's charring loses this many millimeters in a step. Once it's longer than `long_percent`
// of its usual length, it loses a little more for each percent over that.
const char_rate: F32 = 0.004
const long_percent = 135
const char_rate_per_percent: F32 = 0.0002

// The place in the wax's ledger for what has soaked into a wick.
pub type Fibers = Int where grid.cell_count <= it < spoon_bowl

// `tip` and `level` are the heights of the wick's end and of the wax that it stands in. `fuel` is
// how many specks its flame burned in the last step, and `foot_row` is the row that it then stood
// in.
pub type Wick {
  pub readonly column: Column,
  pub readonly thickness: Thickness,
  pub readonly fibers: Fibers,
  pub readonly tip: F32,
  pub readonly level: F32,
  pub readonly state: State = :unlit,
  pub readonly fuel: Size = 0,
  foot_row: Row = 0,
}
  claim if @state == :burning { @fuel >= least_fuel } else { @fuel == 0 }

pub fn Wick.new(column: Column, thickness: Thickness, fibers: Fibers, level: F32) -> Wick {
  Wick { column, thickness, fibers, tip: level + thickness.length, level }
}

pub fn Wick.point_at(self, height: F32) -> Vec2 { vec2(F32(@column) + 0.5, height) }

// Whether less than a hundredth of its usual length stands clear of wax at this level.
pub spec fn Wick.is_submerged_at(self, level: F32) -> Bool {
  not ((@tip - level) / @thickness.length * 100 >= 1)
}

// Wax that reaches the tip submerges a wick, and wax that's a fifth of a millimeter short doesn't.
pub proof fn submerged_means_covered(wick: Wick, level: F32) {
  require wick.tip.abs() <= 1000 and level.abs() <= 1000
  claim if level >= wick.tip { wick.is_submerged_at(level) }
  claim if level <= wick.tip - 0.2 { not wick.is_submerged_at(level) }
}

// The rule for one step, which took a wick from `before` to this. Its fibers held `soaked` specks
// at the start, and `left` at the end.
pub spec fn Wick.follows(self, before: Wick, has_match: Bool, soaked: Int, left: Int) -> Bool {
  supply = left + @fuel
  is_submerged = before.is_submerged_at(@level)
  can_draw = (before.state == :burning or has_match) and not is_submerged
  state = if can_draw and supply >= least_fuel * climb_steps {
    State.burning
  } else if before.state != :burning {
    before.state
  } else if is_submerged {
    State.drowned
  } else {
    State.starved
  }

  @state == state
    and @fuel == (if state == :burning { supply / climb_steps } else { 0 })
    and 0 <= supply - soaked <= (if can_draw { @thickness.thirst } else { 0 })
    and (@column, @thickness, @fibers) == (before.column, before.thickness, before.fibers)
}

pub fn Wick.step(edit self, edit body: Body, has_match: Bool) {
  spec old_foot = (old self).find_foot(old body)
  spec soaked = old body.wax.amount(old @fibers)
  claim @follows(old self, has_match, soaked, body.wax.amount(@fibers))
  claim identical(
    @level,
    F32(grid.row_of(old_foot)) + F32(F64(old body.wax.amount(old_foot)) / full),
  )
  claim @foot_row == grid.row_of(old_foot)
  claim body.wax.burned.total == old body.wax.burned.total + @fuel
  claim body.wax.poured == old body.wax.poured

  // A flame never rises across more than 2 mm of air, to stand in wax, drink it or drown.
  claim if old @state == :burning {
    air_between(old body.wax, @column, old @foot_row, @foot_row) <= 2 * full
  }

  // A wick that's out stays out until a match comes, and keeps its length.
  claim if old @state != :burning and not has_match { @state == old @state }
  claim if @state != :burning { identical(@tip, old @tip) }

  // Only a tunnel 24 mm deep chars a tip that's no longer than usual.
  claim identical(@tip, old @tip)
    or (old @tip - @level) / @thickness.length * 100 > 100
    or @is_walled_in(body.wax, 24)

  // A hot wick doesn't go thirsty while there's liquid at its foot.
  claim if (old @state == :burning or has_match) and not (old self).is_submerged_at(@level) {
    @supply(body.wax) - soaked
      >= min(100, min(old body.wax.liquid(old_foot) / 12, old body.wax.room(@fibers)))
  }

  // It takes only liquid, from around its foot, and nothing from another wick.
  claim every at: Place {
    at == @fibers or is_only_sipped(old body.wax, body.wax, at, old_foot)
  }

  foot = @find_foot(body)
  @foot_row = grid.row_of(foot)
  @level = F32(@foot_row) + F32(body.fullness(foot))
  bare_percent = ((@tip - @level) / @thickness.length * 100).to_int_clamped(0, 300)
  prove foot == old_foot
  prove (bare_percent == 0) == (old self).is_submerged_at(@level)
  @feed(edit body.wax, foot, bare_percent, has_match)

  // Wax can only climb so far, and the dry tip above that burns away, faster if it's long. A deep,
  // narrow tunnel traps heat, which chars the tip faster than a small flame lowers its pool.
  if @state == :burning and (bare_percent > 100 or @tunnel(body) >= tunnel_depth) {
    @tip -= char_rate + char_rate_per_percent * F32(max(bare_percent - long_percent, 0))
  }
}
