import ./cloth
import ./course { whole }
import ./helpers { knit_patch }
import ./mending { uses }
import ./scar
import ./scene { Scene }

// A patch with up to four words sewn, and a pair held.
fn some_scene(picks: [u8], held_pick: u8, letters: u8) -> Scene? {
  mending = knit_patch(picks)
  pairs = aim.open_pairs(mending)
  if pairs.is_empty() { return none }
  draft = "a".repeat(Int(letters) % 6)
  Scene { mending, held: pairs[Int(held_pick) % pairs.size], draft, grip: none }
}

// The half that a click at this point chooses.
fn clicked(pose: Pose, held: Aim?, x: F64, y: F64) -> Half? {
  (try Grip.at(pose, held, x, y)).tapped
}

test "a click in the slot chooses no half but a held one, however the cloth is tugged" (
  picks: [u8; 4],
  held_pick: u8,
  letters: u8,
) {
  set_time_limit(120s)
  shown = some_scene(picks, held_pick, letters) else return
  pair = shown.held else panic("a pair is held")
  pose = shown.pose()

  // The slot and its dashes reach 3.5 stitches each way from its row, and 3 under each half.
  (left, right) = (pose.left[pair.left], pose.right[pair.right])
  for across in 0..=20 {
    x = left.x - 3.0 + (right.x - left.x + 6.0) * F64(across) / 20.0
    for down in [-3.5, -3.4, -2.5, 0.0, 2.5, 3.4, 3.5] {
      found = clicked(pose, pair, x, left.y + down)
      expect found is none or found == pair.half(:left) or found == pair.half(:right)
    }
  }
}

test "the slot takes no click from a held half's stitches, or from a sewn word's" (
  picks: [u8; 4],
  held_pick: u8,
  letters: u8,
) {
  set_time_limit(120s)
  shown = some_scene(picks, held_pick, letters) else return
  Scene { mending, held, .. } = shown
  pose = shown.pose()
  for line in cloth.courses(mending, pose, held) {
    row = whole(line.rest_y / row_pitch)
    if not 0 <= row < 9 or (line.rest_y - F64(row) * row_pitch).abs() > 2.0 { continue }
    half = Half { side: line.side, row }
    for count in 0..line.length() {
      along = F64(count) + 0.5
      found = clicked(pose, held, line.x_at(along), line.y_at(along))
      if held?.half(half.side) == half { expect found == half }
      if mending.join_at(half) is some(join) { expect found is some(other) and uses(join, other) }
    }
  }

  for join in mending.joins {
    for pale in scar.loose_letters(pose.left[join.left], pose.right[join.right], join.letters) {
      expect clicked(pose, held, pale.x, pale.y) is some(half) and uses(join, half)
    }
  }
}

test "the slot slants with its halves while they slide" {
  (left, right) = (pose.Place { x: -7.0, y: 8.0 }, pose.Place { x: 7.0, y: 16.0 })
  expect is_in_slot(left, right, -6.0, 7.0) and is_in_slot(left, right, 6.0, 17.0)
  expect not is_in_slot(left, right, -6.0, 14.0) and not is_in_slot(left, right, 11.0, 16.0)
}
