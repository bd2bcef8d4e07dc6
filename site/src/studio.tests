import ./rules/shapes { Shape }
import ./rules/thickness { Thickness }
import ./tally

test "every shape catches with every wick, and stays alight" {
  set_time_limit(240s)
  var studio = Studio.pouring(Mold(each(Shape.all), :sunset, each(Thickness.all)))
  for _ in 0..30 * steps_per_second { studio.tick(Settings { breeze: 0.2 }, none) }
  expect studio.candle.wicks.all(wick => wick.state == :burning)
}

test "the tools can be used at the edges of the tray, beyond them, and inside the wax" {
  set_time_limit(120s)
  var studio = Studio.alight(Mold(:trio, :candy, :medium))
  for tool in Tool.all {
    for at in [vec2(0, 0), vec2(180.9, 149.9), vec2(-300, 40), vec2(90, -20), vec2(90, 30)] {
      for _ in 0..60 {
        studio.tick(Settings { tool, breeze: 1 }, Hand { at, is_pressed: true })
      }

      expect studio.influence.draft.abs() <= 1
    }
  }
}

test "the flame that's drawn, and its height in words, follow the fuel as that comes and goes" {
  set_time_limit(120s)
  var studio = Studio.pouring(Mold(:taper, :sunset, :thick))
  var smallest = Int.max_value(), largest = 0
  for _ in 0..10 * steps_per_second {
    burned_before = studio.candle.body.wax.burned.total
    studio.tick(Settings {}, none)
    fuel = studio.candle.body.wax.burned.total - burned_before
    if fuel == 0 { continue }

    (smallest, largest) = (min(smallest, fuel), max(largest, fuel))
    millimeters = 0.72 * F32(fuel).sqrt()
    expect studio.flames()[0].height == millimeters
    expect tally.describe(studio.candle.wicks[0])
      == "Thick wick: {millimeters.to_fixed(0)} mm flame"
  }

  expect largest > 10 * smallest
}
