import ./helpers { add_block, add_liquid }

fn wick_in_pool(thickness: Thickness = :medium) -> (Wick, Body) {
  var body = Body()
  add_block(edit body, (9, 11), (0, 9))
  add_liquid(edit body, (9, 11), (10, 39), :jade, 2)
  (Wick(10, thickness, grid.cell_count, 40), body)
}

fn run(edit wick: Wick, edit body: Body, steps: Int, has_match: Bool = false) {
  for _ in 0..steps { wick.step(edit body, has_match) }
}

// Lights the wick, and keeps its pool topped up until the flame is fully grown.
fn feast(edit wick: Wick, edit body: Body) {
  for _ in 0..200 {
    wick.step(edit body, true)
    add_liquid(edit body, (9, 11), (37, 39), :jade, 2)
  }
}

// Feeding a flame.

test "a wick burns nothing until it's lit, and then only the liquid" {
  var (wick, body) = wick_in_pool()
  run(edit wick, edit body, 20)
  expect wick.state == :unlit and body.wax.burned.total == 0

  run(edit wick, edit body, 2, has_match: true)
  run(edit wick, edit body, 20)
  expect wick.state == :burning and body.wax.burned.of(:jade) == body.wax.burned.total > 0
}

test "a match can't light a wick that has only solid wax" {
  var body = Body(), wick = Wick(10, :medium, grid.cell_count, 10)
  add_block(edit body, (9, 11), (0, 9))
  run(edit wick, edit body, 100, has_match: true)
  expect wick.state == :unlit
}

test "with plenty to drink, a flame grows to what its wick can draw" {
  thickness = each(Thickness.all)
  var (wick, body) = wick_in_pool(thickness)
  feast(edit wick, edit body)
  expect thickness.thirst - 5 <= wick.fuel <= thickness.thirst
}

test "a flame is smaller for each millimeter that its pool rises toward the tip" {
  thickness = each(Thickness.all)
  var (wick, body) = wick_in_pool(thickness)
  feast(edit wick, edit body)
  var top = 40
  while F32(top + 1) < wick.tip {
    fuel = copy wick.fuel
    for _ in 0..200 {
      add_liquid(edit body, (9, 11), (37, top), :jade, 2)
      run(edit wick, edit body, 1)
    }

    expect wick.state == :burning and wick.fuel < fuel - 20
    top += 1
  }

  expect wick.fuel < thickness.thirst / 2
}

test "a flame dwindles and starves when the liquid runs out" {
  var (wick, body) = wick_in_pool()
  feast(edit wick, edit body)
  var fuels = List<Int>()
  while wick.state == :burning {
    fuels.push(wick.fuel)
    run(edit wick, edit body, 1)
  }

  expect fuels.any(fuel => fuel > Thickness.medium.thirst - 5)
    and fuels[fuels.size - 1] < least_fuel + 3
  expect wick.state == :starved
}

test "a starved wick stays out when the liquid comes back, until a match lights it" {
  var (wick, body) = wick_in_pool()
  feast(edit wick, edit body)
  while wick.state == :burning { run(edit wick, edit body, 1) }
  add_liquid(edit body, (9, 11), (10, grid.row_of(wick.find_foot(body))), :jade, 2)
  burned = body.wax.burned
  run(edit wick, edit body, 50)
  expect wick.state == :starved and body.wax.burned == burned
  run(edit wick, edit body, 10, has_match: true)
  expect wick.state == :burning
}

// Finding its foot, and drowning.

test "a flame drowns when wax covers the tip, and a match can't bring it back" {
  var (wick, body) = wick_in_pool()
  run(edit wick, edit body, 5, has_match: true)
  add_liquid(edit body, (9, 11), (39, 45), :jade, 2)
  run(edit wick, edit body, 1)
  expect wick.state == :burning

  add_liquid(edit body, (9, 11), (45, 48), :jade, 2)
  run(edit wick, edit body, 1)
  expect wick.state == :drowned
  run(edit wick, edit body, 50, has_match: true)
  expect wick.state == :drowned
}

test "a flame drowns when its pool is filled past the tip with no air in it, liquid or solid" {
  var (wick, body) = wick_in_pool()
  run(edit wick, edit body, 5, has_match: true)
  if each(false, true) {
    add_liquid(edit body, (9, 11), (40, 48), :honey, 2)
  } else {
    add_block(edit body, (9, 11), (40, 48), :honey)
  }

  run(edit wick, edit body, 1)
  expect wick.state == :drowned
}

test "a flame rises across 2 mm of air, and no more" {
  var (wick, body) = wick_in_pool()
  feast(edit wick, edit body)
  (gap_specks, state) = each((2 * full, State.drowned), (2 * full + 1, State.burning))
  body.pour(grid.cell(10, 40), :honey, 3 * full - gap_specks, 2)
  add_block(edit body, (10, 10), (43, 48))
  run(edit wick, edit body, 1)
  expect wick.state == state
}

test "a flame follows its pool down as it drains, and leaves a ledge that it stood under" {
  var (wick, body) = wick_in_pool()
  feast(edit wick, edit body)
  add_block(edit body, (10, 10), (43, 43))
  for row in reverse 30..40 {
    body.flow(grid.cell(10, row), grid.cell(50, row), full)
    add_liquid(edit body, (10, 10), (10, row - 1), :jade, 2)
    run(edit wick, edit body, 1)
    expect wick.state == :burning and wick.level == F32(row)
  }
}

test "a drop that's falling past the tip doesn't drown a flame" {
  var (wick, body) = wick_in_pool()
  run(edit wick, edit body, 5, has_match: true)
  add_liquid(edit body, (10, 10), (47, 47), :honey, 2)
  run(edit wick, edit body, 1)
  expect wick.state == :burning and wick.level < 40
}

test "a splash that falls past the tip, high above the pool, doesn't drown a flame" {
  var (wick, body) = wick_in_pool()
  run(edit wick, edit body, 5, has_match: true)
  add_liquid(edit body, (10, 10), (46, 46), :honey, 2)
  body.pour(grid.cell(10, 47), :honey, full * 995 / 1000, 2)
  run(edit wick, edit body, 1)
  expect wick.state == :burning and wick.level < 40
}

type Hanging = crumb | gush | ledge

test "wax on the wick above the pool doesn't drown a flame, lift it or feed it" {
  var (wick, body) = wick_in_pool()
  run(edit wick, edit body, 5, has_match: true)
  match each(Hanging.all) {
    :crumb => add_block(edit body, (10, 10), (47, 47), :honey)
    :gush => add_liquid(edit body, (10, 10), (44, 47), :honey, 2)
    :ledge => {
      add_block(edit body, (14, 16), (0, 49), :honey)
      add_block(edit body, (9, 13), (44, 49), :honey)
    }
  }

  for _ in 0..20 {
    run(edit wick, edit body, 1)
    expect wick.state == :burning and wick.level <= 40
    expect body.wax.places[wick.fibers].liquid.of(:honey) + body.wax.burned.of(:honey) == 0
  }
}

test "a wick that's out is covered by a crumb at its tip, so a match can't light it" {
  var (wick, body) = wick_in_pool()
  add_block(edit body, (10, 10), (47, 47))
  run(edit wick, edit body, 20, has_match: true)
  expect wick.state == :unlit and wick.level == 48
}

// Measuring its tunnel.

test "a tunnel is as deep as its lower wall, counting only solid wax within 16 mm" {
  (distance, depth) = each((16, 20), (17, 0))
  side = each(-1, 1)
  var body = Body()
  (near, far) = (50 - 3 * side, 50 + distance * side)
  add_block(edit body, (near, near), (0, 149))
  add_block(edit body, (far, far), (0, 30))
  add_liquid(edit body, (far, far), (31, 40), :jade, 2)
  wick = Wick(50, :thin, grid.cell_count, 10.5)
  expect wick.tunnel(body) == depth
}

test "a tunnel's walls count up to the top of the grid" {
  var body = Body()
  for column in [40, 60] { add_block(edit body, (column, column), (0, 149)) }
  expect Wick(50, :thin, grid.cell_count, 0).tunnel(body) == 149
}

// A piece of wall, and the rows of air under it.
type Gap = Int where 0 <= it <= 4
type Distance = Int where 1 <= it <= 16
type Rise = Int where 1 <= it <= 12
data Piece { gap: Gap, distance: Distance, rise: Rise }
type Pieces = List<Piece> where it.size <= 8

test "a wall counts from the pool up to its first break of more than 2 mm" (
  left: Pieces,
  right: Pieces,
) {
  var body = Body(), heights = List<Int>()
  for (side, pieces) in [(-1, left), (1, right)] {
    var row = 10
    for piece in pieces {
      column = 50 + side * piece.distance
      add_block(edit body, (column, column), (row + piece.gap, row + piece.gap + piece.rise - 1))
      row += piece.gap + piece.rise
    }

    unbroken = pieces[..pieces.find_where(piece => piece.gap > 2) else pieces.size]
    heights.push(unbroken.sum(piece => piece.gap + piece.rise))
  }

  // The pool's surface is at 10.5 mm, and a depth is rounded down.
  wick = Wick(50, :thin, grid.cell_count, 10.5)
  expect wick.tunnel(body) == max(min(heights[0], heights[1]) - 1, 0)
}
