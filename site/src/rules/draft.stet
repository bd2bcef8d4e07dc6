// How the air moves. The code has three words for that, and each is a strength across the tray
// that's negative to the left.
// - The breeze is the slider's setting, from -1 to 1. It's steady, and the same everywhere. The
//   page calls it the draft.
// - The wind is the breeze, plus the breath of a hand that blows. It isn't the same in every
//   column, since a hand between two flames blows them apart.
// - The draft is the wind as the candle feels it, gusting and a moment late, from -1 to 1.
import shading { Vec2, noise, vec2 }
import ./grid { Column }
import ./wick { Wick }

// A breath is stronger the farther the hand is to one side of a wick. It would be as strong as a
// full breeze at this many millimeters, but stops short of that, at 36.
const full_breath_distance: F32 = 40
const strongest_breath: F32 = 0.9

// Gusts take the wind from 0.7 of its strength to 1.3.
const lull: F32 = 0.7
const gust_range: F32 = 0.6
const gusts_per_second: F32 = 0.6

// In a step, the draft goes this much of the way to the gusting wind.
const pick_up: F32 = 0.06

pub type Wind { columns: [F32; grid.width] }

pub fn Wind.new(breeze: F32) -> Wind { Wind { columns: [breeze; grid.width] } }

pub fn Wind.add_breath(edit self, hand: Vec2, wicks: [Wick]) {
  for column in 0..grid.width { @columns[column] += breath_across(column, hand, wicks) }
}

// A hand blows toward each wick, and the air that's nearest to a wick moves as its flame does.
fn breath_across(column: Column, hand: Vec2, wicks: [Wick]) -> F32 {
  nearest = wicks.min_by(wick => (wick.column - column).abs())?.column else grid.middle
  ((F32(nearest) + 0.5 - hand.x) / full_breath_distance).clamp(-strongest_breath, strongest_breath)
}

pub data Draft { columns: [F32; grid.width] }

pub fn Draft.even(strength: F32) -> Draft { Draft { columns: [strength; grid.width] } }

pub fn Draft.across(self, column: Column) -> F32 { @columns[column] }

// Beyond the tray, it's as it is at the nearer end.
pub fn Draft.at(self, point: Vec2) -> F32 { @across(grid.column_of(grid.cell_nearest(point))) }

// The draft a step later. The same time always has the same gust.
pub fn Draft.gusting(take self, wind: Wind, seconds: F32) -> Draft {
  swell = lull + gust_range * noise(vec2(seconds * gusts_per_second, 0))
  for column, edit strength in @columns {
    strength += ((wind.columns[column] * swell).clamp(-1, 1) - strength) * pick_up
  }

  self
}
