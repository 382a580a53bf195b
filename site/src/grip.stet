// Sliding an edge of the cut by hand. Positions are in stitches.
import ./aim { Aim }
import ./joins { Join }
import ./mending { Half, Mending }
import ./pose { Pose, is_in_slot, row_pitch }

// A press that strays further than this is a drag, and not a tap.
const tap_radius = 1.5

// How far past its last partner a half can be pulled, in rows.
const give = 0.35

// A drag moves `half`, and a tap chooses `tapped`, which is none between the held halves.
pub type Grip {
  pub readonly half: Half,
  pub readonly tapped: Half?,
  pub readonly has_moved: Bool = false,
  pressed_at: (F64, F64),
  start_y: F64,
  y: F64,
}

pub fn Grip.at(pose: Pose, held: Aim?, x: F64, y: F64) -> Grip? {
  half = try pose.half_at(x, y)
  tapped = tapped_at(pose, held, x, y)
  Grip { half, tapped, pressed_at: (x, y), start_y: pose.place(half).y, y: pose.place(half).y }
}

// The slot comes first, since a crowded row can be nearer to a corner of it than the held one is.
fn tapped_at(pose: Pose, held: Aim?, x: F64, y: F64) -> Half? {
  pair = held else return pose.half_at(x, y)
  (left, right) = (pose.left[pair.left], pose.right[pair.right])
  if not is_in_slot(left, right, x, y) { return pose.half_at(x, y) }
  if x < left.x { pair.half(:left) } else if x > right.x { pair.half(:right) } else { none }
}

pub fn Grip.tapped_word(self, mending: Mending) -> Join? { mending.join_at(try @tapped) }

pub fn Grip.move_to(edit self, x: F64, y: F64) {
  (across, down) = (x - @pressed_at.0, y - @pressed_at.1)
  if max(across.abs(), down.abs()) > tap_radius { @has_moved = true }
  @y = @start_y + down
}

// The row of the other edge that has been drawn level with the gripped half, which may be between
// two rows. It's none for a tap, and for a half that has no partners.
pub fn Grip.facing(self, mending: Mending) -> F64? {
  if not @has_moved { return none }
  partners = aim.pairs_with(mending, @half).map(pair => F64(pair.row(@half.side.opposite())))

  // The edges meet halfway, so the other one slides as far as the hand does, the opposite way.
  row = 2.0 * @y / row_pitch - F64(@half.row)
  row.clamp(try partners.min() - give, try partners.max() + give)
}

// The pair that the edges will settle on if the half is let go.
pub fn Grip.pair(self, mending: Mending) -> Aim? {
  row = try @facing(mending)
  aim.pairs_with(mending, @half).min_by(pair => (F64(pair.row(@half.side.opposite())) - row).abs())
}
