// The ready-made shapes and color schemes that a mold starts from.
import ./blend { Dye }

// `top` is the height in millimeters.
pub table Shape | label: Str  | top: Int {
  pillar        | "Pillar"    | 96
  taper         | "Taper"     | 116
  orb           | "Orb"       | 80
  hourglass     | "Hourglass" | 104
  spruce        | "Spruce"    | 108
  twist         | "Twist"     | 106
  toadstool     | "Toadstool" | 92
  trio          | "Trio"      | 78
}

// The trio's three pillars stand this far apart.
pub const trio_spacing = 54

// `x` is measured from the middle of the tray, and `y` up from it.
pub fn Shape.has(self, x: F64, y: F64) -> Bool {
  rise = y / F64(@top)
  if rise > 1 { return false }
  match self {
    :pillar => x.abs() < 23
    :taper => x.abs() < 17 - 9 * rise
    :orb => is_in_ellipse(x, y - 39, 43, 43)
    :hourglass => x.abs() < 22 + 9 * (rise * 6.6 - 0.4).cos()
    :spruce => x.abs() < (if y < 8 { 13 } else { 46 - 29 * rise - (y - 8) % 25 * 0.5 })
    :twist => (x - 7 * (rise * 12.6).sin()).abs() < 19
    :toadstool => x.abs() < 19 - 13 * rise or (y > 54 and is_in_ellipse(x, y - 60, 44, 33))
    :trio => x.abs() < 18 or (x.abs() - trio_spacing).abs() < 18
  }
}

fn is_in_ellipse(x: F64, y: F64, half_width: F64, half_height: F64) -> Bool {
  (x / half_width).powi(2) + (y / half_height).powi(2) < 1
}

pub table Scheme | label: Str {
  sunset         | "Sunset"
  lagoon         | "Lagoon"
  candy          | "Candy"
  carnival       | "Carnival"
}

// From the bottom up.
pub fn Scheme.layers(self) -> List<Dye> {
  match self {
    :sunset => [:ocean, :plum, :scarlet, :honey, :ivory, :ocean, :plum, :scarlet, :honey]
    :lagoon => [:plum, :ocean, :jade, :ivory, :ocean, :jade, :honey, :ivory]
    :candy => [:scarlet, :ivory, :scarlet, :ivory, :scarlet, :ivory, :scarlet, :ivory, :scarlet]
    :carnival => [:plum, :ocean, :jade, :honey, :scarlet, :plum, :ocean, :jade, :honey, :scarlet]
  }
}
