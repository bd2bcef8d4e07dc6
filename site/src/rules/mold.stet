// A candle's design. It holds no wax, so it can be changed freely and poured again and again.
import json { Json }
import shading { Vec2 }
import ./blend { Dye }
import ./grid { Cell, Column, Row }
import ./old_layouts { MoldV1 }
import ./shapes { Scheme, Shape, trio_spacing }
import ./thickness { Thickness }
import ./wax { full, max_wicks }

// The rows above this are kept clear for the flame.
pub const tallest = 120

// No two wicks stand closer than this.
const wick_spacing = 5

pub data WickPlan { column: Column, thickness: Thickness }
pub WickPlan is Json

// `hollow` says which cells the wax will fill, and `layers` has the dye for each row.
pub type Mold {
  pub readonly hollow: List<Bool>,
  pub readonly layers: List<Dye>,
  pub readonly wicks: List<WickPlan>,
} where hollow.size == grid.cell_count and layers.size == grid.height and wicks.size <= max_wicks
  // There's always room for a flame. A saved mold is checked for that as it's read.
  claim every at in tallest * grid.width..grid.cell_count { not @hollow[at] }
  // The wicks run from left to right, so the order that they were set in is no part of a design.
  claim every later in 0..@wicks.size {
    every earlier in 0..later { @wicks[earlier].column <= @wicks[later].column }
  }

pub Mold is Json {
  version = 2
  fn upgrade(take old: MoldV1) -> Mold { old.in_order() }
}

pub fn Mold.new(shape: Shape, scheme: Scheme, thickness: Thickness) -> Mold {
  hollow = List.filled_by(grid.cell_count, at => {
    grid.row_of(at) < tallest
      and shape.has(F64(grid.column_of(at) - grid.middle), F64(grid.row_of(at)) + 0.5)
  })

  wicks: List<WickPlan> = if shape == :trio {
    [
      WickPlan { column: grid.middle - trio_spacing, thickness: :thin },
      WickPlan { column: grid.middle, thickness: :medium },
      WickPlan { column: grid.middle + trio_spacing, thickness: :thick },
    ]
  } else {
    [WickPlan { column: grid.middle, thickness }]
  }

  var mold = Mold { hollow, layers: List.filled(grid.height, Dye.ivory), wicks }
  mold.apply_scheme(scheme)
  mold
}

// This is for old_layouts.stet, which can't set a mold's fields itself.
pub fn Mold.from_parts(
  take hollow: List<Bool>,
  take layers: List<Dye>,
  take wicks: List<WickPlan>,
) -> Mold {
  proved require hollow.size == grid.cell_count
    and layers.size == grid.height
    and wicks.size <= max_wicks
  proved require every at in tallest * grid.width..grid.cell_count { not hollow[at] }
  proved require every later in 0..wicks.size {
    every earlier in 0..later { wicks[earlier].column <= wicks[later].column }
  }

  Mold { hollow, layers, wicks }
}

// How many specks of a dye the mold has room for in a cell.
pub spec fn Mold.holds_at(self, at: Cell, dye: Dye) -> Int {
  if @hollow[at] and @layers[grid.row_of(at)] == dye { full } else { 0 }
}

// The same, for its first `count` cells together.
pub spec fn Mold.holds_in(self, count: Int, dye: Dye) -> Int {
  range_list(0, count).sum(at => @holds_at(at, dye))
}

// Whether two molds would give the same candle. A row with no wax has a dye too, but that only
// matters once something is built there.
pub fn Mold.pours_like(self, other: Mold) -> Bool {
  spec has_same_wax = every at: Cell {
    every dye: Dye { @holds_at(at, dye) == other.holds_at(at, dye) }
  }

  claim result == (has_same_wax and @wicks == other.wicks)

  if @hollow != other.hollow or @wicks != other.wicks { return false }
  for at in 0..grid.cell_count {
    row = grid.row_of(at)
    if @hollow[at] and @layers[row] != other.layers[row] { return false }
  }

  true
}

// How many rows up the wax will reach in this column.
pub fn Mold.height_at(self, column: Column) -> Size {
  claim result <= grid.height and (result == 0 or @hollow[grid.cell(column, result - 1)])
  claim every row in result..grid.height { not @hollow[grid.cell(column, row)] }

  for row in reverse 0..grid.height {
    if @hollow[grid.cell(column, row)] { return row + 1 }
  }

  0
}

pub fn Mold.height(self) -> Size {
  highest = @hollow.find_last_where(is_hollow => is_hollow) else return 0
  grid.row_of(highest) + 1
}

pub fn Mold.has_wax_and_wick(self) -> Bool { @hollow.has(true) and not @wicks.is_empty() }

// Spreads the scheme's layers evenly over the mold's height.
pub fn Mold.apply_scheme(edit self, scheme: Scheme) {
  (dyes, height) = (scheme.layers(), max(@height(), 1))
  for row in 0..grid.height { @layers[row] = dyes[row * dyes.size / height % dyes.size] }
}

// Dyes the rows within `reach` of a height.
pub fn Mold.dye_layer(edit self, height: F32, reach: F32, dye: Dye) {
  for row in 0..grid.height {
    if (F32(row) + 0.5 - height).abs() <= reach { @layers[row] = dye }
  }
}

// Makes a disc hollow, or fills it in.
pub fn Mold.reshape(edit self, center: Vec2, radius: F32, is_hollow: Bool) {
  for at in grid.cells_within(center, radius) {
    if grid.row_of(at) < tallest { @hollow[at] = is_hollow }
  }
}

fn WickPlan.distance_to(self, column: Column) -> Int { (@column - column).abs() }

// Pulls out the wick that's nearest to this column. If none is near, it sets a new one there, as
// long as there's a wick to spare and wax to hold it.
pub fn Mold.toggle_wick(edit self, column: Column, thickness: Thickness) {
  // Only the nearest wick is ever lost.
  claim every wick in old @wicks {
    @wicks.has(wick)
      or every other in old @wicks { wick.distance_to(column) <= other.distance_to(column) }
  }

  nearest = @wicks.min_by(wick => wick.distance_to(column))
  if nearest is some(touched) and touched.distance_to(column) < wick_spacing {
    @wicks.retain(wick => wick != touched)
  } else if @wicks.size < max_wicks and @height_at(column) > 0 {
    @wicks.push(WickPlan { column, thickness })
    @wicks.sort_by(wick => wick.column)
  }
}

pub fn Mold.set_thickness(edit self, thickness: Thickness) {
  for edit wick in @wicks { wick.thickness = thickness }
}
