// What the picture shows of the room, the wax and the flames. How a tool is drawn is tested with
// that tool.
import shading { Rgb, rgb, saturate }
import test_tabs { BrowserTab, css, wait }
import ../rules/candle { steps_per_second }
import ../rules/mold { Mold }
import ../studio { Settings, Studio }
import ../tally
import ./page_helpers {
  hold, is_blue, is_flame, is_green, is_red, let_burn, look, open_studio, pixel_for, seen_at,
  table_column, use_tool,
}

// The dye whose hue is nearest to a color's.
fn dye_like(color: Rgb) -> Str {
  swatches = [
    ("ivory", rgb(246, 236, 216)),
    ("honey", rgb(247, 179, 43)),
    ("scarlet", rgb(230, 57, 70)),
    ("plum", rgb(147, 71, 196)),
    ("ocean", rgb(43, 134, 230)),
    ("jade", rgb(47, 196, 154)),
  ]
  nearest = swatches.min_by(((_, swatch)) => hue_gap(swatch, color)) else panic("no swatches")
  nearest.0
}

fn hue_gap(a: Rgb, b: Rgb) -> Int {
  gap = a / (a.r + a.g + a.b) - b / (b.r + b.g + b.b)
  ((gap.r.abs() + gap.g.abs() + gap.b.abs()) * 1000).to_int_clamped(0, 2000)
}

// Where a side of the candle is drawn, if that's within 1.5 mm of `x`, and how wide its blur is.
fn side_near(tab: BrowserTab, x: F32, y: F32) -> (F32, F32) {
  across = pixel_for(tab, x, y).0
  pixel = F32(1 / (pixel_for(tab, x + 1, y).0 - across))
  center = x + F32(across.floor() + 0.5 - across) * pixel
  outward = if x < 90 { -pixel } else { pixel }
  lights = List.filled_by(11, k => {
    color = seen_at(tab, center + outward * F32(k - 5), y)
    max(color.r, max(color.g, color.b))
  })

  // The wax's rim is shaded, so a pixel that's most of the way to its brightness is all wax.
  covers = lights.map(light => saturate((light - lights[10]) / (lights[0] - lights[10]) / 0.8))
  (center + outward * (covers.sum() - 5.5), F32(covers.count(cover => 0.1 < cover < 0.9)) * pixel)
}

test "the first screen has a lit candle with its layers and its wick, by a window" with test_tabs {
  set_time_limit(480s)
  tab = open_studio()
  expect is_blue(seen_at(tab, 80, 5)) and is_red(seen_at(tab, 80, 27))
  expect not is_red(seen_at(tab, 62, 27)) and not is_red(seen_at(tab, 90.5, 27))
  expect is_flame(seen_at(tab, 90.5, 112)) and not is_flame(seen_at(tab, 102, 112))
  expect seen_at(tab, 11, 128).b > 150

  // The flame lights the wall near it, and the candle shades the wall beside its foot.
  expect seen_at(tab, 60, 110).r > seen_at(tab, 160, 110).r + 30
  expect seen_at(tab, 60, 40).r < 48
}

test "the candle burns on while the GPU is away, and is drawn again when it's back" with test_tabs {
  set_time_limit(480s)
  tab = open_studio()
  tab.set_gpu_drawing(false)
  burned = table_column(tab, :burned).sum()
  tab.lose_gpu(missing_for: 3s)
  wait(3s)
  expect tab.is_visible("This page needs WebGPU.") and table_column(tab, :burned).sum() > burned
  let_burn(tab, 2s)
  expect not tab.is_visible("This page needs WebGPU.") and is_flame(seen_at(tab, 90.5, 110))
}

// The wax.

test "a design shows each layer in its dye, to the millimeter, and is poured from the bottom up"
    with test_tabs {
  set_time_limit(480s)
  tab = open_studio()
  tab.click("Design")
  look(tab)
  expect [5, 16, 27, 37, 48, 59, 69, 80, 91].map(y => dye_like(seen_at(tab, 75, F32(y))))
    == ["ocean", "plum", "scarlet", "honey", "ivory", "ocean", "plum", "scarlet", "honey"]

  // The wax runs from 68 mm to 113 across, and up to 96, and the work light is on it.
  expect [67, 69, 112, 114].map(x => is_blue(seen_at(tab, F32(x), 5))) == [false, true, true, false]
  expect seen_at(tab, 75, 95).r > 190 and seen_at(tab, 75, 97).r < 60

  // By now the wax is in the ivory layer, and its top 7 mm are molten, which is brighter.
  tab.click("Pour and light")
  let_burn(tab, 700ms)
  expect seen_at(tab, 94.5, 120).r > 180 and dye_like(seen_at(tab, 94.5, 120)) == "ivory"
  expect seen_at(tab, 75, 60).b < 60 and seen_at(tab, 75, 80).r < 60
  expect seen_at(tab, 75, 41).r > seen_at(tab, 75, 34).r + 40
}

test "each side of a taper is drawn as one slope, and a pillar's as upright and sharp"
    with test_tabs {
  set_time_limit(480s)
  tab = open_studio()
  tab.set_gpu_drawing(false)
  tab.click("Design")

  // Half of each one's width at the tray, and how much of that it loses in each millimeter up.
  for (shape, top, half_width, slope) in [
    ("Pillar", 96, 22.5, 0.0),
    ("Taper", 116, 16.5, 9.0 / 116),
  ] {
    tab.click(shape)
    look(tab)
    tab.set_gpu_drawing(false)
    for side in [F32(-1), 1] {
      var offsets = List<F32>()
      for row in 2..top - 1 by 4 {
        x = 90.5 + side * F32(half_width - slope * F64(row))
        (drawn, blur) = side_near(tab, x, F32(row))
        expect blur < 0.4
        offsets.push((drawn - x) * side)
      }

      expect offsets.all(offset => 0.1 < offset < 0.8)
      expect (offsets.max() else 0) - (offsets.min() else 0) < 0.35
    }
  }
}

// The flames.

test "the flame that's drawn, and its height in words, follow the fuel as that comes and goes" {
  set_time_limit(120s)
  var studio = Studio.pouring(Mold(:taper, :sunset, :thick))
  var smallest = Int.max_value(), largest = 0
  for _ in 0..10 * steps_per_second {
    burned_before = studio.candle.body.wax.burned.total
    studio.tick(Settings {}, none)
    fuel = studio.candle.body.wax.burned.total - burned_before
    if fuel == 0 { continue }

    (smallest, largest) = (min(smallest, fuel), max(largest, fuel))
    millimeters = 0.72 * F32(fuel).sqrt()
    expect studio.flames()[0].height == millimeters
    expect tally.describe_wick(studio.candle.wicks[0])
      == "Thick wick: {millimeters.to_fixed(0)} mm flame"
  }

  expect largest > 10 * smallest
}

test "five wicks and the match each have a flame, drawn as tall as the page says" with test_tabs {
  set_time_limit(480s)
  tab = open_studio()
  tab.set_gpu_drawing(false)
  columns: [F32; 5] = [70.5, 80.5, 90.5, 100.5, 110.5]
  tab.click("Design")
  for x in [F32(70.5), 110.5, 80.5, 100.5] { use_tool(tab, "Wick", x, 40) }
  for label in ["Pour and light", "3×", "Match"] { tab.click(label) }
  tab.type("Draft", "0")
  wait(6s)
  tab.click("Pause")
  hold(tab, 150, 60)
  let_burn(tab, 500ms)
  expect is_flame(seen_at(tab, 150, 64))

  news = tab.texts(css(".readout li"))
  expect news.size == 5
  for k, x in columns {
    said = news[k].words().list()[2].to_int() else panic("no flame")

    // About three quarters of a flame is bright, between its blue root and its dim tip.
    bright = List
      .filled_by(35, rise => seen_at(tab, x, F32(92 + rise)))
      .count(color => color.r > 245 and color.g > 215)
    expect said * 55 <= bright * 100 <= said * 95
    expect is_red(seen_at(tab, x + 2, 27)) and not is_red(seen_at(tab, x, 27))
  }
}

test "a wick that drowns loses its flame, and smokes" with test_tabs {
  set_time_limit(480s)
  tab = open_studio()
  tab.set_gpu_drawing(false)
  for label in ["Design", "Thin", "Pour and light", "8×", "Ladle"] { tab.click(label) }
  tab.type("Draft", "0")
  wait(14s)
  hold(tab, 86, 120)
  wait(1s)
  tab.pointer_up()
  let_burn(tab, 1s)
  expect tab.texts(css(".readout li")) == ["Thin wick: drowned in wax"]
  expect is_green(seen_at(tab, 95, 92))
  expect seen_at(tab, 110, 99).b + 40 < seen_at(tab, 90.5, 99).b < 200
}
