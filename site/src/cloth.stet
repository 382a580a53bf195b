// Works out every stitch of the patch: where it lies, and which yarn it's in. A course is one line
// of stitches.
import math { pi }
import ./aim { Aim }
import ./alphabet { is_inked, letter_pitch, letter_size }
import ./mending { Half, Mending, Side }
import ./pose { Place, Pose, half_width, row_pitch }
import ./yarn { Shade, Yarn, stripe }

const courses_between_rows = 3

// How much of the tug at the cut is still felt at the side of the patch.
const tug_at_selvage = 0.2

// `x` and `y` are the stitch's middle.
pub data Stitch { x: F64, y: F64, height: F64 = 1.0, yarn: Yarn, shade: Shade }

// A row of words on one side of the cut, or the ribbing above or below them.
data Band {
  row: Int,
  place: Place,
  ground: Yarn = :slate,
  text: Text = "",
  ink: Yarn = :marigold,
  is_frayed: Bool = false,
  is_dim: Bool = false,
}

data Wool { yarn: Yarn, is_pattern: Bool = false, is_dim: Bool = false }

// One line of stitches, from the cut out to the side. `rest_y` is where it lay before any tugging.
data Course { edge: F64, y: F64, rest_y: F64, height: F64 }

// The top and bottom of a patch with this many rows of words.
pub fn extent(rows: Size) -> (F64, F64) {
  (-row_pitch - F64(letter_size) / 2.0, F64(rows) * row_pitch + F64(letter_size) / 2.0)
}

// While a pair is `held`, the other rows are dimmed.
pub fn stitches(mending: Mending, pose: Pose, held: Aim?) -> List<Stitch> {
  var knitted = List<Stitch>()
  for side in Side.all {
    bands = bands_of(mending, pose, side, held?.row(side))
    for at, band in bands {
      knit_letters(edit knitted, side, band, squeeze(bands, at))
      if at + 1 < bands.size { knit_between(edit knitted, side, bands, at) }
    }
  }

  knitted
}

fn bands_of(mending: Mending, pose: Pose, side: Side, lit_row: Size?) -> List<Band> {
  stranded = mending.stranded_halves()
  var bands: List<Band> = [ribbing(-1)]
  for row, place in pose.places(side) {
    half = Half { side, row }
    is_loose = mending.join_at(half) is none
    is_spare = is_loose and not mending.is_broken(half)
    bands.push(Band {
      row,
      place,
      ground: stripe(row),
      text: mending.text(half),
      ink: if stranded.has(half) { :coral } else if is_spare { :oatmeal } else { :marigold },
      is_frayed: is_loose and not is_spare and lit_row != row,
      is_dim: lit_row is some(lit) and lit != row,
    })
  }

  bands.push(ribbing(mending.cut.rows.size))
  bands
}

// The two sides of the ribbing meet, and their stitches are in line with the rest.
fn ribbing(row: Int) -> Band {
  Band { row, place: Place { x: 0.5, y: F64(row) * row_pitch } }
}

// Letters keep their height while the plain knitting gives, until their rows are very crowded.
fn squeeze(bands: [Band], at: Int) -> F64 {
  var room = row_pitch
  if at > 0 { room = min(room, bands[at].place.y - bands[at - 1].place.y) }
  if at + 1 < bands.size { room = min(room, bands[at + 1].place.y - bands[at].place.y) }
  (room / (F64(letter_size) + 1.4)).clamp(0.3, 1.0)
}

fn knit_letters(edit knitted: List<Stitch>, side: Side, band: Band, height: F64) {
  for line in 0..letter_size {
    offset = F64(line - letter_size / 2)
    tatter = if band.is_frayed { noise(band.row * 2 + Int(side), line) % 3 } else { 0 }
    course = Course {
      edge: band.place.x - outward(side) * F64(tatter),
      y: band.place.y + offset * height,
      rest_y: F64(band.row) * row_pitch + offset,
      height,
    }

    knit_course(edit knitted, side, course, (count, column) => {
      if band.text.is_empty() { rib(column) } else { band.wool_at(side, count - tatter, line) }
    })
  }
}

// A row has its half of a word beside the cut, and beyond that a line of diamonds.
fn Band.wool_at(self, side: Side, from_edge: Int, line: Int) -> Wool {
  text_width = @text.size * letter_pitch
  across = if side == :left { text_width - 1 - from_edge } else { from_edge - 1 }
  if is_inked(@text, across, line) { return Wool { yarn: @ink } }

  beyond = from_edge - text_width - 2
  is_diamond = beyond > 0 and (beyond % 6 - 3).abs() + (line - 2).abs() == 2
  Wool { yarn: @ground, is_pattern: is_diamond, is_dim: @is_dim }
}

// Two stripes meet in a line of alternate stitches, as they do in Fair Isle knitting.
fn knit_between(edit knitted: List<Stitch>, side: Side, bands: [Band], at: Int) {
  (upper, lower) = (bands[at], bands[at + 1])
  top = upper.place.y + squeeze(bands, at) * F64(letter_size) / 2.0
  bottom = lower.place.y - squeeze(bands, at + 1) * F64(letter_size) / 2.0
  height = max(bottom - top, 0.3) / F64(courses_between_rows)

  for line in 0..courses_between_rows {
    share = F64(line + 1) / F64(courses_between_rows + 1)
    nearer = if share <= 0.5 { upper.place.x } else { lower.place.x }
    course = Course {
      edge: nearer + (upper.place.x + (lower.place.x - upper.place.x) * share - nearer).round(),
      y: top + (F64(line) + 0.5) * height,
      rest_y: F64(upper.row) * row_pitch + F64(letter_size / 2 + 1 + line),
      height,
    }

    knit_course(edit knitted, side, course, (_, column) => {
      is_upper = line == 0 or (line == 1 and column.floor_mod(2) == 0)
      band = if is_upper { upper } else { lower }
      if band.text.is_empty() {
        rib(column)
      } else {
        Wool { yarn: band.ground, is_dim: band.is_dim }
      }
    })
  }
}

fn rib(column: Int) -> Wool {
  Wool { yarn: if column.floor_mod(3) == 0 { :charcoal } else { :slate } }
}

// `wool_at` is given how many stitches lie between this one and the cut, and its column.
fn knit_course(
  edit knitted: List<Stitch>,
  side: Side,
  course: Course,
  wool_at: fn(Int, Int) -> Wool,
) {
  var count = 0
  loop {
    x = course.edge + outward(side) * (F64(count) + 0.5)
    if x * outward(side) > half_width + 0.5 { return }
    tug = tug_at(x)
    wool = wool_at(count, whole(x))
    knitted.push(Stitch {
      x,
      y: course.rest_y + (course.y - course.rest_y) * tug,
      height: 1.0 + (course.height - 1.0) * tug,
      yarn: wool.yarn,
      shade: wool.shade(count, whole(course.rest_y)),
    })

    count += 1
  }
}

// The cloth follows the cut fully near it, and less and less toward the sides.
fn tug_at(x: F64) -> F64 {
  share = ((x.abs() - 14.0) / (half_width - 14.0)).clamp(0.0, 1.0)
  tug_at_selvage + (1.0 - tug_at_selvage) * (1.0 + (share * pi).cos()) / 2.0
}

pub fn outward(side: Side) -> F64 {
  if side == :left { -1.0 } else { 1.0 }
}

pub fn whole(x: F64) -> Int { x.round().to_int() else panic("a stitch is off the patch") }

fn Wool.shade(self, column: Int, course: Int) -> Shade {
  if @is_dim {
    return if @is_pattern { :dim_pattern } else { :dim }
  }

  if @is_pattern { :pattern } else { plain_shade(column, course) }
}

pub fn plain_shade(column: Int, course: Int) -> Shade { Shade.all[noise(column, course) % 3] }

// A number from 0 to 996 that looks random, but is the same in every frame.
pub fn noise(a: Int, b: Int) -> Int {
  mixed = (a * 7919 + b * 4447).floor_mod(9973)
  (mixed * mixed + a * 31).floor_mod(997)
}
