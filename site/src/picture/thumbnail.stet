// A small, flat picture of a mold in its colors.
import ../rules/blend { Dye }
import ../rules/grid
import ../rules/mold { Mold, tallest }

// The tallest wax, and the longest wick on it.
const top = tallest + 10

pub view Thumbnail(mold: Mold, label: Str) {
  <svg class="thumbnail" viewBox="0 0 {grid.width} {top}" role="img" aria-label={label}>
    for dye in Dye.all { <path class="dye-{dye.name}" d={outline(mold, dye)}/> }
    for k, wick in mold.wicks key k {
      x = F32(wick.column) + 0.5
      tip = F32(mold.height_at(wick.column)) + wick.thickness.length
      <line x1={x} x2={x} y1={top} y2={top - tip} stroke-width={3 * wick.thickness.radius}/>
    }
  </svg>
}

// An SVG path, with a box for each run of cells in the rows that have this dye.
fn outline(mold: Mold, dye: Dye) -> Text {
  var path = ""
  for row in 0..tallest {
    if mold.layers[row] != dye { continue }
    var run = 0
    for column in 0..=grid.width {
      if column < grid.width and mold.hollow[grid.cell(column, row)] {
        run += 1
      } else if run > 0 {
        path.add("M{column - run} {top - row}h{run}v-1h-{run}z")
        run = 0
      }
    }
  }

  path
}

test "each run of wax is a box in its layer's color, up to the ends of the tray" {
  var mold = Mold(:pillar, :sunset, :thick)
  mold.dye_layer(0.5, 0, :jade)
  for column in [0, 90, 180] {
    mold.reshape(grid.center_of(grid.cell(column, 0)), 0.5, column != 90)
  }

  expect outline(mold, :jade)
    == "M0 130h1v-1h-1zM68 130h22v-1h-22zM91 130h22v-1h-22zM180 130h1v-1h-1z"
}
