import ./cut { Cut, Row }
import ./pose { Place }
import ./scene { Scene }

// A patch of nine rows, in which any two near ones can be joined, with up to four words sewn and a
// pair held.
fn some_scene(picks: [u8], held_pick: u8, letters: u8) -> Scene? {
  rows = List.filled(9, Row { beginning: "kn", ending: "it" })
  var mending = Mending(Cut.through(rows, ["knit", "knobkit"]) else panic("it closes"))
  for pick in picks {
    choices = mending.open_choices()
    if not choices.is_empty() { mending.sew(choices[Int(pick) % choices.size]) }
  }

  pairs = aim.open_pairs(mending)
  if pairs.is_empty() { return none }
  draft = "a".repeat(Int(letters) % 6)
  Scene { mending, held: pairs[Int(held_pick) % pairs.size], draft, grip: none }
}

// The half that a click at this point chooses.
fn clicked(pose: Pose, held: Aim?, x: F64, y: F64) -> Half? { Grip.at(pose, x, y)?.half }

test "a click in the slot chooses no half but a held one, however the cloth is tugged" (
  picks: [u8; 4],
  held_pick: u8,
  letters: u8,
) {
  set_time_limit(120s)
  shown = some_scene(picks, held_pick, letters) else return
  pair = shown.held else panic("a pair is held")
  pose = shown.pose()

  // The slot is drawn 3.4 stitches each way from its row, and 3 under each half.
  (left, right) = (pose.left[pair.left], pose.right[pair.right])
  for across in 0..=20 {
    x = left.x - 3.0 + (right.x - left.x + 6.0) * F64(across) / 20.0
    for down in [-3.4, -2.5, 0.0, 2.5, 3.4] {
      found = clicked(pose, pair, x, left.y + down)
      expect found is none or found == pair.half(:left) or found == pair.half(:right)
    }
  }
}
