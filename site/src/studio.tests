import ./rules/shapes { Shape }
import ./rules/thickness { Thickness }

test "every shape catches with every wick, and stays alight" {
  set_time_limit(240s)
  var studio = Studio.pouring(Mold(each(Shape.all), :sunset, each(Thickness.all)))
  for _ in 0..30 * steps_per_second { studio.tick(Settings { breeze: 0.2 }, none) }
  expect studio.candle.wicks.all(wick => wick.state == :burning)
}

test "the tools can be used at the edges of the tray, beyond them, and inside the wax" {
  set_time_limit(120s)
  var studio = Studio.alight(Mold(:trio, :candy, :medium))
  for tool in Tool.all {
    for at in [vec2(0, 0), vec2(180.9, 149.9), vec2(-300, 40), vec2(90, -20), vec2(90, 30)] {
      for _ in 0..60 {
        studio.tick(Settings { tool, breeze: 1 }, Hand { at, is_pressed: true })
      }

      expect studio.influence.draft.abs() <= 1
    }
  }
}
