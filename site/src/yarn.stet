// The colors of wool.

pub table Yarn | red: Int | green: Int | blue: Int {
  madder       | 150      | 44         | 54
  indigo       | 46       | 66         | 122
  moss         | 62       | 98         | 58
  plum         | 104      | 48         | 102
  teal         | 24       | 98         | 108
  rust         | 128      | 58         | 30
  slate        | 62       | 58         | 84
  charcoal     | 40       | 37         | 56
  marigold     | 255      | 200        | 72
  mist         | 160      | 174        | 190
  coral        | 255      | 128        | 132
  blush        | 164      | 110        | 112
  pearl        | 255      | 250        | 244
}

const stripes: List<Yarn> = [:madder, :indigo, :moss, :plum, :teal, :rust]

// Both halves of a row have the same color, so a join that has slid shows in the stripes.
pub fn stripe(row: Size) -> Yarn { stripes[row % stripes.size] }

// A CSS color for this yarn, where a `light` of 1 is the yarn as it is.
pub fn Yarn.color(self, light: F64 = 1.0, opacity: F64 = 1.0) -> Text {
  "rgb({F64(@red) * light} {F64(@green) * light} {F64(@blue) * light} / {opacity})"
}

// Wool is never quite even, so each yarn comes in three plain shades, which are listed first.
pub table Shade | light: F64 {
  dark          | 1.0
  middle        | 1.05
  pale          | 1.1
  pattern       | 1.35
  dim           | 0.7
  dim_pattern   | 0.9
}

pub data Wool { yarn: Yarn, shade: Shade }

// A yarn in whichever plain shade it has at this stitch.
pub fn Wool.plain(yarn: Yarn, column: Int, course: Int) -> Wool {
  Wool { yarn, shade: Shade.all[noise(column, course) % 3] }
}

// A number from 0 to 996 that looks random, but is the same in every frame.
pub fn noise(a: Int, b: Int) -> Int {
  mixed = (a * 7919 + b * 4447).floor_mod(9973)
  (mixed * mixed + a * 31).floor_mod(997)
}
