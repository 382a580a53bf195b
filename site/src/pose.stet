// Where the cloth lies. Distances are in stitches, from the middle of the top row of words.
import math { pi }
import ./alphabet { letter_pitch }
import ./joins { Join }
import ./mending { Half, Mending, Side }

// A row of words is five courses of letters, and three more that part it from the next.
pub const row_pitch = 8.0

pub const half_width = 43.0

// The cloth follows the cut fully for this many stitches, and then less and less toward its sides.
const fully_tugged = 14.0
const tug_at_side = 0.2

// How far each edge of the cut stands from its middle.
const widest_opening = 10.0
const opening_beside_a_join = 4.0
const opening_per_row = 3.0

// What's left of the cut beside a whole half, once it has closed.
const seam_width = 3.0

// The held pair's slot reaches this far above and below its row, and this far under each half.
pub const slot_rise = 3.4
pub const slot_tuck = 3.0
pub const slot_outline = 0.22

// Where a half meets the cut. `sewn` goes from 0 to 1 as its bridge is knitted.
pub data Place { x: F64 = 0.0, y: F64 = 0.0, sewn: F64 = 0.0 }
pub Place is vector

// `healed` goes from 0 to 1 as the seam runs down a closed cut.
pub data Pose { left: List<Place>, right: List<Place>, healed: F64 = 0.0 }

// Two rows that are held level, with room between them for some letters. While an edge is being
// dragged, one of them is partway between rows.
pub data Tie { left: F64, right: F64, letters: Int }

fn Tie.of(join: Join) -> Tie {
  Tie { left: F64(join.left), right: F64(join.right), letters: join.letters.size }
}

fn Tie.row(self, side: Side) -> F64 {
  if side == :left { @left } else { @right }
}

// Each edge slides halfway to meet the other.
fn Tie.level(self) -> F64 { (@left + @right) / 2.0 }

// Halves with no letters between them overlap by a stitch, which spaces them as any word's letters.
pub fn bridge_width(letters: Int) -> F64 {
  if letters == 0 { -1.0 } else { F64(letters * letter_pitch + 1) }
}

// How the cloth lay before it was cut.
pub fn Pose.uncut(rows: Size) -> Pose {
  places = List.filled_by(rows, row => Place { x: 0.5, y: F64(row) * row_pitch })
  Pose { left: places, right: places }
}

// How the cloth comes to rest, given its joins and the pair that the player is `holding`.
pub fn Pose.at_rest(mending: Mending, holding: Tie?) -> Pose {
  rows = mending.cut.rows.size

  // The ribbing above and below the words isn't cut, so it ties the two sides together as well.
  var ties = mending.joins.map(join => Tie.of(join))
  ties.push(Tie { left: -1.0, right: -1.0, letters: 0 })
  ties.push(Tie { left: F64(rows), right: F64(rows), letters: 0 })

  Pose {
    left: List.filled_by(rows, row => place(mending, ties, holding, Half { side: :left, row })),
    right: List.filled_by(rows, row => place(mending, ties, holding, Half { side: :right, row })),
    healed: if mending.is_closed() { 1.0 } else { 0.0 },
  }
}

fn place(mending: Mending, sewn: [Tie], holding: Tie?, half: Half) -> Place {
  var ties = sewn.list()
  if holding is some(held) { ties.push(held) }
  level = level_of(ties, half)

  width = if ties.first_where(tie => tie.row(half.side) == F64(half.row)) is some(tie) {
    bridge_width(tie.letters)
  } else if mending.is_closed() {
    seam_width
  } else {
    2.0 * opening_at(sewn, level) + 1.0
  }

  // Rounding to whole stitches keeps the columns of the knitting in line.
  middle = (2.0 * (level * 1.1).sin()).round()
  Place {
    x: if half.side == :left { middle - width / 2.0 } else { middle + width / 2.0 },
    y: level * row_pitch,
    sewn: if mending.join_at(half) is none { 0.0 } else { 1.0 },
  }
}

// The rows between two ties are spread evenly between them.
fn level_of(ties: [Tie], half: Half) -> F64 {
  row = F64(half.row)
  above = ties.filter(tie => tie.row(half.side) <= row).max_by(tie => tie.level())
  below = ties.filter(tie => tie.row(half.side) > row).min_by(tie => tie.level())
  (some(top), some(bottom)) = (above, below) else panic("there's ribbing on both sides of a row")
  share = (row - top.row(half.side)) / (bottom.row(half.side) - top.row(half.side))
  top.level() + share * (bottom.level() - top.level())
}

// The cut gapes most where it's furthest from anything that holds it.
fn opening_at(sewn: [Tie], level: F64) -> F64 {
  distance = sewn.map(tie => (tie.level() - level).abs()).min() else 0.0
  min(opening_beside_a_join + opening_per_row * distance, widest_opening).round()
}

pub fn Pose.places(self, side: Side) -> [Place] {
  if side == :left { @left } else { @right }
}

pub fn Pose.place(self, half: Half) -> Place { @places(half.side)[half.row] }

// What a height or a position comes to at `x`, given what it is at rest and what it is at the cut.
pub fn tugged(at_rest: F64, at_cut: F64, x: F64) -> F64 {
  share = ((x.abs() - fully_tugged) / (half_width - fully_tugged)).clamp(0.0, 1.0)
  tug = tug_at_side + (1.0 - tug_at_side) * (1.0 + (share * pi).cos()) / 2.0
  at_rest + (at_cut - at_rest) * tug
}

// Whether a point is in the slot between two halves. That slants while they're sliding level.
pub fn is_in_slot(left: Place, right: Place, x: F64, y: F64) -> Bool {
  share = (x - left.x + slot_tuck) / (right.x - left.x + 2.0 * slot_tuck)
  middle = left.y + share * (right.y - left.y)
  0.0 <= share <= 1.0 and (y - middle).abs() <= slot_rise + slot_outline / 2.0
}

// The half that's under a point, or none if the point is off the rows of words.
pub fn Pose.half_at(self, x: F64, y: F64) -> Half? {
  side: Side = if x < 0.0 { :left } else { :right }
  places = @places(side)
  distances =
    List.filled_by(places.size, row => (tugged(F64(row) * row_pitch, places[row].y, x) - y).abs())

  row = try distances.find_min_by(distance => distance)
  if x.abs() > half_width or distances[row] > row_pitch * 0.75 { return none }
  Half { side, row }
}
