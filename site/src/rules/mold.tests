import json
import shading { vec2 }
import ./candle { Candle }

test "every shape stands on the tray, leaves room for a flame, and has wax for its wicks" {
  shape = each(Shape.all)
  mold = Mold(shape, :sunset, :medium)
  expect mold.height() == shape.top and shape.top <= tallest
  expect mold.wicks.all(wick => mold.hollow[grid.cell(wick.column, 0)])
  expect mold.wicks.all(wick => mold.height_at(wick.column) == shape.top)
}

test "a scheme's layers run from the bottom of the mold to its top" {
  mold = Mold(:orb, :lagoon, :medium)
  expect [0, 9, 10, 79].map(row => mold.layers[row]) == [:plum, :plum, :ocean, :ivory]
}

test "dyeing a layer leaves the rest alone" {
  var mold = Mold(:orb, :lagoon, :medium)
  mold.dye_layer(5, 2, :honey)
  expect [2, 3, 6, 7].map(row => mold.layers[row]) == [:plum, :honey, :honey, :plum]
}

test "a mold can be built up and carved, but not into the flame's room" {
  var mold = Mold(:pillar, :sunset, :medium)
  mold.reshape(vec2(90.5, 96), 10, false)
  expect mold.height_at(90) == 86
  mold.reshape(vec2(90.5, 118), 10, true)
  expect mold.height() == tallest
}

test "wicks are set only in wax, up to the limit, and can be pulled out" {
  var mold = Mold(:pillar, :sunset, :medium)
  for column in [10, 70, 76, 82, 100, 106] { mold.toggle_wick(column, :thin) }
  expect mold.wicks.map(wick => wick.column) == [70, 76, 82, 90, 100]
  mold.toggle_wick(92, :thin)
  expect mold.wicks.map(wick => wick.column) == [70, 76, 82, 100]
}

test "of two wicks that stand close together, the one that's touched is pulled out" {
  var mold = Mold(:pillar, :sunset, :medium)
  mold.toggle_wick(95, :thick)
  mold.toggle_wick(94, :thick)
  expect mold.wicks.map(wick => wick.column) == [90]
}

type Place = Int where 0 <= it < 9

test "a mold depends on which wicks it has, and not on how they came to be there" (
  touches: List<(Place, Thickness)>,
) {
  var bare = Mold(:pillar, :sunset, :medium)
  bare.toggle_wick(grid.middle, :medium)
  var mold = copy bare
  for (place, thickness) in touches { mold.toggle_wick(70 + 5 * place, thickness) }
  for wick in mold.wicks.sorted_by(wick => wick.column) {
    bare.toggle_wick(wick.column, wick.thickness)
  }

  expect mold.wicks == bare.wicks and mold == bare
}

type Touch = carve(grid.Row) | dye(grid.Row, Dye) | wick(Thickness)
type Touches = List<Touch> where it.size <= 3

test "two molds pour alike just when their candles have the same wax and wicks" (
  shared: Touches,
  extra: Touches,
) {
  set_time_limit(480s)
  molds = [shared[..] + [], shared + extra].map(touches => {
    var mold = Mold(:orb, :candy, :thick)
    for touch in touches {
      match touch {
        :carve(row) => for x in 40..=140 by 4 { mold.reshape(vec2(F32(x), F32(row)), 6, false) }
        :dye(row, dye) => mold.dye_layer(F32(row), 3, dye)
        :wick(thickness) => mold.toggle_wick(grid.middle, thickness)
      }
    }

    mold
  })

  (one, other) = (Candle(molds[0], 1), Candle(molds[1], 1))
  expect molds[0].pours_like(molds[1]) == (one.body == other.body and one.wicks == other.wicks)
}

test "a saved mold reads back, unless it's the wrong size or leaves no room for a flame" {
  mold = Mold(:trio, :candy, :thin)
  saved = json.encode(mold)
  expect json.try_decode<Mold>(saved) == mold
  expect json.try_decode<Mold>(saved.replace("false]", "true]")) is none
  expect json.try_decode<Mold>(saved.replace(",false]", "]")) is none
}
