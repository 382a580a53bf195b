// The cloth on each side of the cut: where each course lies, and which wool each stitch is in.
import ./aim { Aim }
import ./alphabet { is_inked, letter_pitch, letter_size }
import ./course { Course, outward, stitches_per_course, whole }
import ./mending { Half, Mending, Side }
import ./pose { Place, Pose, half_width, row_pitch }
import ./yarn { Wool, Yarn, noise, stripe }

const courses_between_rows = 3
const heart: List<Text> = ["..##.##..", ".#######.", "..#####..", "...###...", "....#...."]

// A row of words on one side of the cut, or the ribbing above or below them.
data Band {
  row: Int,
  place: Place,
  ground: Yarn = :slate,
  text: Text = "",
  ink: Yarn = :marigold,
  is_frayed: Bool = false,
  is_dim: Bool = false,
  hearts_reach: F64 = 0.0,
}

// The top and bottom of a patch with this many rows of words.
pub fn extent(rows: Size) -> (F64, F64) {
  (-row_pitch - F64(letter_size) / 2.0, F64(rows) * row_pitch + F64(letter_size) / 2.0)
}

// While a pair is `held`, the other rows are dimmed.
pub fn courses(mending: Mending, pose: Pose, held: Aim?) -> List<Course> {
  var knitted = List<Course>()
  for side in Side.all {
    bands = bands_of(mending, pose, side, held?.row(side))
    for at, band in bands {
      for line in 0..letter_size { knitted.push(lettered(side, band, squeeze(bands, at), line)) }
      if at + 1 == bands.size { break }
      for line in 0..courses_between_rows { knitted.push(between(side, bands, at, line)) }
    }
  }

  knitted
}

fn bands_of(mending: Mending, pose: Pose, side: Side, lit_row: Size?) -> List<Band> {
  stranded = mending.stranded_halves()
  hearts_reach = if mending.is_finest() { pose.healed * half_width } else { 0.0 }
  var bands: List<Band> = [ribbing(-1, hearts_reach)]
  for row, place in pose.places(side) {
    half = Half { side, row }
    is_loose = mending.join_at(half) is none
    is_spare = is_loose and not mending.is_broken(half)
    bands.push(Band {
      row,
      place,
      ground: stripe(row),
      text: mending.text(half),
      ink: if stranded.has(half) { :coral } else if is_spare { :mist } else { :marigold },
      is_frayed: is_loose and not is_spare and lit_row != row,
      is_dim: lit_row is some(lit) and lit != row,
    })
  }

  bands.push(ribbing(mending.cut.rows.size, hearts_reach))
  bands
}

// The two sides of the ribbing meet, and their stitches are in line with the rest.
fn ribbing(row: Int, hearts_reach: F64) -> Band {
  Band { row, place: Place { x: 0.5, y: F64(row) * row_pitch }, hearts_reach }
}

// Letters keep their height while the plain knitting gives, until their rows are very crowded.
fn squeeze(bands: [Band], at: Int) -> F64 {
  var room = row_pitch
  if at > 0 { room = min(room, bands[at].place.y - bands[at - 1].place.y) }
  if at + 1 < bands.size { room = min(room, bands[at + 1].place.y - bands[at].place.y) }
  (room / (F64(letter_size) + 1.4)).clamp(0.3, 1.0)
}

// One of the five courses that a band's letters are in.
fn lettered(side: Side, band: Band, height: F64, line: Int) -> Course {
  offset = F64(line - letter_size / 2)
  tatter = if band.is_frayed { noise(band.row * 2 + Int(side), line) % 3 } else { 0 }
  bare = Course {
    side,
    edge: band.place.x - outward(side) * F64(tatter),
    y: band.place.y + offset * height,
    rest_y: F64(band.row) * row_pitch + offset,
    height,
  }

  knit(
    bare,
    (count, column) => band.figure_at(side, count - tatter, line)
      else band.heart_at(column, line)
      else band.plain(count, column, line),
  )
}

// A row has its half of a word beside the cut, and beyond that a line of diamonds.
fn Band.figure_at(self, side: Side, from_edge: Int, line: Int) -> Wool? {
  if @text.is_empty() { return none }
  text_width = @text.size * letter_pitch
  across = if side == :left { text_width - 1 - from_edge } else { from_edge - 1 }
  if is_inked(@text, across, line) { return Wool.plain(@ink, across, line) }

  beyond = from_edge - text_width - 2
  if beyond <= 0 or (beyond % 6 - 3).abs() + (line - 2).abs() != 2 { return none }
  Wool { yarn: @ground, shade: if @is_dim { :dim_pattern } else { :pattern } }
}

// The finest scar earns a line of hearts, which spreads out along the ribbing as the cut heals.
fn Band.heart_at(self, column: Int, line: Int) -> Wool? {
  is_reached = F64(column.abs()) < @hearts_reach - 2.5
  if is_reached and heart[line][(column + 4).floor_mod(9)] == '#' {
    Wool.plain(:marigold, column, line)
  } else {
    none
  }
}

fn Band.plain(self, count: Int, column: Int, line: Int) -> Wool {
  if @is_dim { return Wool { yarn: @ground, shade: :dim } }
  is_furrow = @text.is_empty() and column.floor_mod(3) == 0
  Wool.plain(if is_furrow { :charcoal } else { @ground }, count, @row * 8 + line)
}

// A course below band `at`. Two stripes meet in a line of alternate stitches, as in Fair Isle.
fn between(side: Side, bands: [Band], at: Int, line: Int) -> Course {
  (upper, lower) = (bands[at], bands[at + 1])
  top = upper.place.y + squeeze(bands, at) * F64(letter_size) / 2.0
  bottom = lower.place.y - squeeze(bands, at + 1) * F64(letter_size) / 2.0
  height = max(bottom - top, 0.3) / F64(courses_between_rows)
  share = F64(line + 1) / F64(courses_between_rows + 1)
  nearer = if share <= 0.5 { upper.place.x } else { lower.place.x }
  bare = Course {
    side,
    edge: nearer + (upper.place.x + (lower.place.x - upper.place.x) * share - nearer).round(),
    y: top + (F64(line) + 0.5) * height,
    rest_y: F64(upper.row) * row_pitch + F64(letter_size / 2 + 1 + line),
    height,
  }

  knit(bare, (count, column) => {
    is_upper = line == 0 or (line == 1 and count % 2 == 0)
    (if is_upper { upper } else { lower }).plain(count, column, letter_size + line)
  })
}

// `wool_at` is given how many stitches lie between one and the cut, and its column in the patch.
fn knit(take bare: Course, wool_at: fn(Int, Int) -> Wool) -> Course {
  wools =
    List.filled_by(stitches_per_course, count => wool_at(count, whole(bare.x_at(F64(count) + 0.5))))
  Course { ..bare, wools }
}
