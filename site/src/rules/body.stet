// The wax in the cutaway, and how warm each cell of it is. Heat goes wherever the wax goes.
import ./blend { Dye }
import ./grid { Cell, Row }
import ./mold { Mold }
import ./wax { Wax, full, place_count, spoon_bowl }

// Warmth is 0 at the room's temperature. A unit of heat warms a full cell by 1.
pub const melting_point = 1.0

pub data Body { wax: Wax, warmth: List<F64> } where warmth.size == grid.cell_count

pub fn Body.new() -> Body {
  Body { wax: Wax(), warmth: List.filled(grid.cell_count, 0.0) }
}

// Whether the first `count` cells have the mold's wax in them, set, and there's no other wax at
// all.
pub spec fn Body.is_cast_up_to(self, count: Int, mold: Mold) -> Bool {
  @wax.burned.total == 0
    and (every at in 0..place_count {
      @wax.liquid(at) == 0 and (at < count or @wax.solid(at) == 0)
    })
    and (every at in 0..count {
      every dye: Dye { @wax.places[at].solid.of(dye) == mold.holds_at(at, dye) }
    })
    and (every dye: Dye { @wax.poured.of(dye) == mold.holds_in(count, dye) })
}

// Fills one row of a mold, and lets it set.
pub fn Body.cast_row(edit self, mold: Mold, row: Row) {
  proved require @is_cast_up_to(row * grid.width, mold)
  claim @is_cast_up_to((row + 1) * grid.width, mold)

  for column in 0..grid.width {
    invariant @is_cast_up_to(row * grid.width + column, mold)

    at = grid.cell(column, row)
    if mold.hollow[at] { @cast(at, mold.layers[row]) }
  }
}

pub fn Body.cast(edit self, at: Cell, dye: Dye) {
  claim @wax.differs_only_at(old @wax, at, at) and @wax.burned == old @wax.burned
  claim if old @wax.amount(at) == 0 {
    @wax.liquid(at) == 0 and every other: Dye {
      added = if other == dye { full } else { 0 }
      @wax.places[at].solid.of(other) == added
        and @wax.poured.of(other) == old @wax.poured.of(other) + added
    }
  }

  _ = @wax.pour(at, dye, full)
  _ = @wax.freeze(at, full)
}

// How much of a cell has wax in it, from 0 to 1.
pub fn Body.fullness(self, at: Cell) -> F64 { F64(@wax.amount(at)) / full }

// Whether a cell is solid enough to hold other wax up.
pub fn Body.is_firm(self, at: Cell) -> Bool { @wax.solid(at) >= full / 2 }

// Cold, solid wax does nothing, and most of a candle is like that. These are the other cells, from
// the bottom up. Visiting each row in the same direction at every step would make a candle burn
// lopsided, so the rows can be mirrored.
pub fn Body.lively_cells(self, is_mirrored: Bool = false) -> List<Cell> {
  var found = List<Cell>()
  for row in 0..grid.height {
    for k in 0..grid.width {
      at = grid.cell(if is_mirrored { grid.width - 1 - k } else { k }, row)
      if @warmth[at] > 0 { found.push(at) }
    }
  }

  found
}

// A mere film is treated as a little thicker than it is, so that its warmth can't run away.
pub fn Body.add_heat(edit self, at: Cell, heat: F64) {
  @warmth[at] += heat / max(@fullness(at), 0.05)
}

pub fn Body.pour(edit self, at: Cell, dye: Dye, wanted: Size, warmth: F64) {
  added = @wax.pour(at, dye, wanted)
  @blend_warmth(at, added, warmth)
}

pub fn Body.flow(edit self, from: Cell, to: Cell, wanted: Size) {
  moved = @wax.flow(from, to, wanted)
  @blend_warmth(to, moved, @warmth[from])
}

pub fn Body.crumble(edit self, from: Cell, to: Cell) {
  moved = @wax.crumble(from, to)
  @blend_warmth(to, moved, @warmth[from])
}

// Returns how much came out of the spoon.
pub fn Body.pour_from_spoon(edit self, to: Cell, wanted: Size, warmth: F64) -> Size {
  moved = @wax.flow(spoon_bowl, to, wanted)
  @blend_warmth(to, moved, warmth)
  moved
}

fn Body.blend_warmth(edit self, at: Cell, added: Size, warmth: F64) {
  if added > 0 {
    @warmth[at] += (warmth - @warmth[at]) * F64(added) / F64(@wax.amount(at))
  }
}
