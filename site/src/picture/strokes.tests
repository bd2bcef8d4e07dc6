import ../rules/helpers { add_block, add_liquid, life_of_wick }
import ../rules/thickness { Thickness }

test "an unlit wick is cotton from the tray to its tip, and about as wide as its thickness" {
  thickness = each(Thickness.all)
  wick = Wick(30, thickness, grid.cell_count, 40)
  strokes = of_wick(wick)
  expect strokes.all(stroke => stroke.color == cotton)
  expect strokes.all(stroke => (stroke.to.x + stroke.radius - 30.5 - thickness.radius).abs() < 0.15)
  expect strokes[0].from.y < 0.5 and (strokes[strokes.size - 1].to.y - wick.tip).abs() < 1
}

test "a wick that has been lit is charred above the wax, and glows only while it burns" {
  (_, burning, drowned) = life_of_wick()
  for wick in [burning, drowned] {
    strokes = of_wick(wick)
    expect strokes.all(
      stroke => (stroke.color == soot)
        == (stroke.to.y > (if wick.state == :burning { 4.5 } else { 9 }))
    )
    expect strokes.any(stroke => (stroke.to - vec2(10.5, 11)).length() < 1.5)
    expect strokes.any(stroke => stroke.glow == ember) == (wick.state == :burning)
  }
}

test "a drop on its way down is drawn in its place and color, and wax that's at rest isn't" {
  var body = Body()
  add_liquid(edit body, (10, 20), (0, 1), :honey, 2)
  add_block(edit body, (30, 30), (40, 40))
  body.pour(grid.cell(15, 40), :jade, full / 4, 2)
  [drop] = of_drops(body) else panic("not one drop")
  expect drop.from == vec2(15.5, 40.5) and (drop.color.g - colors.color_of(:jade).g).abs() < 0.001
}
