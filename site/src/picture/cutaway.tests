import ../rules/helpers { add_block }
import ../rules/mold { Mold }
import ../rules/shapes { Shape }

// One of the eight ways to turn or mirror a square of 130 cells.
data Turn { is_reversed: Bool, is_flipped: Bool, is_on_side: Bool }

fn Turn.cell(self, along: Int, out: Int) -> grid.Cell {
  (y, x) = (
    if @is_reversed { 139 - along } else { 10 + along },
    if @is_flipped { 139 - out } else { 10 + out },
  )
  if @is_on_side { grid.cell(y, x) } else { grid.cell(x, y) }
}

// How many tenths of a millimeter a slope runs, for each millimeter that it falls back.
type Run = Int where 10 <= it <= 400
type Percent = Int where 0 <= it < 100

test "any straight slope is drawn straight, whichever way it faces" (
  run: Run,
  phase: Percent,
  turn: Turn,
) {
  set_time_limit(480s)
  fall = 10 / F32(run)
  lines = List.filled_by(120, along => 125 + F32(phase) / 100 - F32(along) * fall)
  var body = Body()
  for along, line in lines {
    for out in 0..line.to_int_clamped(0, 130) { body.cast(turn.cell(along, out), :ivory) }
  }

  shown = shown_fullness(body)
  widths =
    List.filled_by(120, along => List.filled_by(130, out => shown[turn.cell(along, out)]).sum())

  // The cells only tell where each ledge is to the nearest row, so allow two rows' fall. The first
  // and last rows are corners.
  offsets = List.filled_by(118, k => widths[k + 1] - lines[k + 1])
  expect (offsets.max() else 0) - (offsets.min() else 0) <= 2 * fall
}

fn expect_drawn_as_it_is(body: Body) {
  for at, shown in shown_fullness(body) { expect shown == F32(body.fullness(at)) }
}

type WallRow = Int where 0 <= it < 90
type DripLength = Int where 1 <= it <= 7

test "an upright wall is drawn as it is, with its corners and any drip on it" (
  row: WallRow,
  length: DripLength,
  is_on_left: Bool,
) {
  set_time_limit(480s)
  var body = Body()
  add_block(edit body, (68, 112), (0, 95))
  column = if is_on_left { 67 } else { 113 }
  add_block(edit body, (column, column), (row, row + length - 1))
  expect_drawn_as_it_is(body)
}

test "a wall between a puddle and a melted rim is drawn upright" {
  var body = Body()
  add_block(edit body, (67, 113), (0, 1))
  add_block(edit body, (68, 112), (2, 92))
  add_block(edit body, (69, 111), (93, 95))
  expect_drawn_as_it_is(body)
}

test "a lone ledge is drawn as it is, and so is a thin wall that leans" {
  var body = Body()
  add_block(edit body, (10, 30), (0, 19))
  add_block(edit body, (11, 29), (20, 39))
  for k in 0..6 { add_block(edit body, (60 + k, 61 + k), (5 * k, 5 * k + 4)) }
  expect_drawn_as_it_is(body)
}

fn cast_from(mold: Mold) -> Body {
  var body = Body()
  for row in 0..grid.height { body.cast_row(mold, row) }
  body
}

test "a drip on a slope is drawn whole" (row: WallRow, length: DripLength) {
  set_time_limit(480s)
  mold = Mold(:taper, :sunset, :thin)
  var body = cast_from(mold), drip = List<grid.Cell>()
  var column = grid.middle
  while mold.hollow[grid.cell(column, row)] { column += 1 }
  for up in 1..=length { drip.push(grid.cell(column, row + up)) }
  for at in drip { body.cast(at, :jade) }
  shown = shown_fullness(body)
  expect drip.all(at => shown[at] == 1)
}

type Dab = (grid.Column, grid.Row, Bool)

test "whatever is made, only its outermost millimeter is drawn differently" (
  shape: Shape,
  dabs: List<Dab>,
) {
  set_time_limit(480s)
  var mold = Mold(shape, :sunset, :thin)
  for (column, row, is_hollow) in dabs { mold.reshape(vec2(F32(column), F32(row)), 12, is_hollow) }
  for at, shown in shown_fullness(cast_from(mold)) {
    neighbors = [grid.beside(at, -1), grid.beside(at, 1), grid.above(at), grid.below(at)]
    is_at_edge = neighbors.any(neighbor => mold.hollow[neighbor else at] != mold.hollow[at])
    expect if is_at_edge {
      0 <= shown <= 1
    } else {
      shown == (if mold.hollow[at] { 1 } else { 0 })
    }
  }
}
