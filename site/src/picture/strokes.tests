import ../rules/helpers { add_block, add_liquid, life_of_wick }
import ../rules/thickness { Thickness }

test "an unlit wick is cotton from the tray to its tip, and about as wide as its thickness" {
  thickness = each(Thickness.all)
  wick = Wick(30, thickness, grid.cell_count, 40)
  strokes = of_wick(wick)
  expect strokes.all(stroke => stroke.color == cotton)
  expect strokes.all(stroke => (stroke.to.x + stroke.radius - 30.5 - thickness.radius).abs() < 0.15)
  expect strokes[0].from.y < 0.5 and (strokes[strokes.size - 1].to.y - wick.tip).abs() < 1
}

test "a wick that has been lit is charred above the wax, and glows only while it burns" {
  (_, burning, drowned) = life_of_wick()
  for wick in [burning, drowned] {
    strokes = of_wick(wick)
    expect strokes.all(
      stroke => (stroke.color == soot)
        == (stroke.to.y > (if wick.state == :burning { 4.5 } else { 9 }))
    )
    expect strokes.any(stroke => (stroke.to - vec2(10.5, 11)).length() < 1.5)
    expect strokes.any(stroke => stroke.glow == ember) == (wick.state == :burning)
  }
}

test "a drop on its way down is drawn in its place and color, and wax that's at rest isn't" {
  var body = Body()
  add_liquid(edit body, (10, 20), (0, 1), :honey, 2)
  add_block(edit body, (30, 30), (40, 40))
  body.pour(grid.cell(15, 40), :jade, full / 4, 2)
  [drop] = of_drops(body) else panic("not one drop")
  expect drop.from == vec2(15.5, 40.5) and (drop.color.g - colors.color_of(:jade).g).abs() < 0.001
}

// How many square millimeters of these strokes are lit as wax is.
fn wax_area(strokes: [Stroke]) -> F32 {
  wax = strokes.first_where(stroke => stroke.glow.g > 2 * stroke.glow.r) else return 0
  var area: F32 = 0
  for k in 0..200 * 200 {
    at = wax.from + vec2(F32(k % 200), F32(k / 200)) / 10 - 10
    area += wax.color_at(at, Light { ambient: white, direct: 0, scattered: 0, unblocked: 0 }).a
      / 100
  }

  area
}

test "the wax that's drawn in a spoon is in proportion to what it holds, held or tipped" {
  spoon = each(Spoon.held(vec2(20, 30)), Spoon.tipped(grid.cell(20, 30)))
  for amount in [0, 1, 5, 10, 15, 20] {
    share = wax_area(of_spoon(spoon, Blend.plain(:jade, amount * full))) / 47.5
    expect (share - F32(amount) / 20).abs() < 0.03
  }
}

test "the wax in a spoon is drawn in the color that it would have in the pool" {
  var wax = Blend.plain(:honey, 3 * full)
  wax.add(Blend.plain(:ocean, full))
  drawn = of_spoon(:held(vec2(20, 30)), wax).last() else panic("no strokes")
  expect drawn.glow == colors.mixed(Blend(), wax) * 0.6
}
