// Where every speck of wax is. Other modules can change that only by these methods, so whatever
// they do, no wax is made or lost, and none changes its color.
import ./blend { Blend, Dye }
import ./grid

// A cell holds this many specks.
pub const full = 10_000

pub const max_wicks = 5
pub const spoon_bowl = grid.cell_count + max_wicks
pub const place_count = spoon_bowl + 1

pub const spoonful = 20 * full

// The places are the grid's cells, then the fibers of each wick, and last the spoon's bowl.
pub type Place = Int where 0 <= it < place_count

// A wick runs through several cells, so it holds more than one does.
fn capacity(at: Place) -> Size {
  if at < grid.cell_count { full } else if at < spoon_bowl { 10 * full } else { spoonful }
}

pub data Contents { solid: Blend = Blend(), liquid: Blend = Blend() }

pub type Wax {
  pub readonly places: List<Contents>,
  pub readonly burned: Blend = Blend(),
  pub readonly poured: Blend = Blend(),
} where places.size == place_count
  // Solid, liquid and burned wax add up to what was poured, color by color.
  claim every dye: Dye {
    solid_in(@places, dye) + liquid_in(@places, dye) + @burned.of(dye) == @poured.of(dye)
  }
  // No place is ever overfilled.
  claim every at, held in @places { held.solid.total + held.liquid.total <= capacity(at) }

pub spec fn solid_in(places: [Contents], dye: Dye) -> Int { places.sum(held => held.solid.of(dye)) }

pub spec fn liquid_in(places: [Contents], dye: Dye) -> Int {
  places.sum(held => held.liquid.of(dye))
}

// Whether every place but these two holds what it did before.
pub spec fn Wax.differs_only_at(self, before: Wax, a: Place, b: Place) -> Bool {
  every at in 0..place_count { at == a or at == b or @places[at] == before.places[at] }
}

// Whether wax has at most moved, melted or set among the cells: none was poured or burned, and none
// went into or out of a wick or the spoon.
pub spec fn Wax.is_only_rearranged(self, before: Wax) -> Bool {
  @poured == before.poured and @burned == before.burned and @differs_only_in_cells(before)
}

pub spec fn Wax.differs_only_in_cells(self, before: Wax) -> Bool {
  every at in grid.cell_count..place_count { @places[at] == before.places[at] }
}

pub fn Wax.new() -> Wax {
  claim result.poured.total == 0 and result.burned.total == 0
  claim every at in 0..place_count { result.amount(at) == 0 }

  Wax { places: List.filled(place_count, Contents {}) }
}

pub fn Wax.solid(self, at: Place) -> Size { @places[at].solid.total }

pub fn Wax.liquid(self, at: Place) -> Size { @places[at].liquid.total }

pub fn Wax.amount(self, at: Place) -> Size { @solid(at) + @liquid(at) }

pub fn Wax.room(self, at: Place) -> Size { capacity(at) - @amount(at) }

// Pours in new liquid wax, and returns how much of it fitted.
pub fn Wax.pour(edit self, at: Place, dye: Dye, wanted: Size) -> Size {
  claim result == min(wanted, old @room(at)) and @liquid(at) == old @liquid(at) + result
  claim every other: Dye {
    @poured.of(other) == old @poured.of(other) + (if other == dye { result } else { 0 })
  }

  claim @burned == old @burned
  claim @differs_only_at(old self, at, at) and @places[at].solid == old @places[at].solid

  added = Blend.plain(dye, min(wanted, @room(at)))
  @places[at].liquid.add(added)
  @poured.add(added)
  added.total
}

// Returns how much melted.
pub fn Wax.melt(edit self, at: Place, wanted: Size) -> Size {
  claim result == min(wanted, old @solid(at))
  claim @liquid(at) == old @liquid(at) + result and @solid(at) == old @solid(at) - result
  claim @poured == old @poured and @burned == old @burned
  claim @differs_only_at(old self, at, at)

  melted = @places[at].solid.scoop(wanted)
  @places[at].liquid.add(melted)
  melted.total
}

// Returns how much froze.
pub fn Wax.freeze(edit self, at: Place, wanted: Size) -> Size {
  claim result == min(wanted, old @liquid(at))
  claim @solid(at) == old @solid(at) + result and @liquid(at) == old @liquid(at) - result
  claim @poured == old @poured and @burned == old @burned
  claim @differs_only_at(old self, at, at)

  frozen = @places[at].liquid.scoop(wanted)
  @places[at].solid.add(frozen)
  frozen.total
}

// Moves as much of the wanted liquid as there is and as fits, and returns how much that was.
pub fn Wax.flow(edit self, from: Place, to: Place, wanted: Size) -> Size {
  require from != to
  claim result == min(wanted, min(old @liquid(from), old @room(to)))
  claim @liquid(from) == old @liquid(from) - result and @liquid(to) == old @liquid(to) + result
  claim @poured == old @poured and @burned == old @burned
  claim @differs_only_at(old self, from, to)
  claim @places[from].solid == old @places[from].solid
    and @places[to].solid == old @places[to].solid

  fitting = min(wanted, @room(to))
  moved = @places[from].liquid.scoop(fitting)
  @places[to].liquid.add(moved)
  moved.total
}

// Trades equal amounts of liquid between two places, which mixes their colors.
pub fn Wax.stir(edit self, a: Place, b: Place, wanted: Size) {
  require a != b
  claim @liquid(a) == old @liquid(a) and @liquid(b) == old @liquid(b)
  claim @poured == old @poured and @burned == old @burned
  claim @differs_only_at(old self, a, b)

  traded = min(wanted, min(@liquid(a), @liquid(b)))
  from_a = @places[a].liquid.scoop(traded)
  from_b = @places[b].liquid.scoop(traded)
  @places[a].liquid.add(from_b)
  @places[b].liquid.add(from_a)
}

// Swaps all that two cells hold, which is how solid wax falls.
pub fn Wax.swap(edit self, a: grid.Cell, b: grid.Cell) {
  claim @places[a] == old @places[b] and @places[b] == old @places[a]
  claim @poured == old @poured and @burned == old @burned
  claim @differs_only_at(old self, a, b)

  @places.swap(a, b)
}

// Moves as much of one cell's solid wax as fits into another, and returns how much that was.
pub fn Wax.crumble(edit self, from: grid.Cell, to: grid.Cell) -> Size {
  require from != to
  claim result == min(old @solid(from), old @room(to))
  claim @solid(from) == old @solid(from) - result and @solid(to) == old @solid(to) + result
  claim @poured == old @poured and @burned == old @burned
  claim @differs_only_at(old self, from, to)

  fitting = @room(to)
  moved = @places[from].solid.scoop(fitting)
  @places[to].solid.add(moved)
  moved.total
}

// Only liquid wax burns. Returns how much did.
pub fn Wax.burn(edit self, at: Place, wanted: Size) -> Size {
  claim result == min(wanted, old @liquid(at)) and @liquid(at) == old @liquid(at) - result
  claim @poured == old @poured and @burned.total == old @burned.total + result
  claim @differs_only_at(old self, at, at) and @places[at].solid == old @places[at].solid

  fuel = @places[at].liquid.scoop(wanted)
  @burned.add(fuel)
  fuel.total
}
