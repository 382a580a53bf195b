import ./helpers { knit_patch, practice }

fn heights(places: [Place]) -> List<F64> { places.map(place => place.y) }
fn gap(pose: Pose, left: Size, right: Size) -> F64 { pose.right[right].x - pose.left[left].x }

test "a fresh cut has level rows, and gapes most in the middle" {
  pose = Pose.at_rest(practice(), none)
  expect heights(pose.left) == [0.0, 8.0, 16.0, 24.0] and heights(pose.right) == heights(pose.left)
  expect gap(pose, 0, 0) == 15.0 and gap(pose, 1, 1) == 21.0
}

test "a join brings its halves level and close, and tugs the rows beside it" {
  var mending = practice()
  mending.sew(Join { left: 1, right: 2, letters: "e" })
  pose = Pose.at_rest(mending, none)
  expect pose.left[1].y == 12.0 and pose.right[2].y == 12.0 and gap(pose, 1, 2) == 7.0
  expect pose.left[0].y > 0.0 and pose.right[1].y < 8.0
}

test "a pair that's held is level, with room for its letters" {
  pose = Pose.at_rest(practice(), Tie { left: 2.0, right: 0.0, letters: 3 })
  expect pose.left[2].y == 8.0 and pose.right[0].y == 8.0 and gap(pose, 2, 0) == 19.0
}

test "rows never pass or cover each other, whichever joins are sewn" (picks: List<u8>) {
  mending = knit_patch(picks, words: ["knit"])
  pose = Pose.at_rest(mending, none)
  for side in Side.all {
    places = pose.places(side)
    for row in 1..places.size { expect places[row].y - places[row - 1].y >= 4.5 }
  }

  for join in mending.joins { expect pose.left[join.left].y == pose.right[join.right].y }
}

test "a point finds the half that's drawn there" {
  pose = Pose.at_rest(practice(), Tie { left: 2.0, right: 0.0, letters: 3 })
  expect pose.half_at(-20.0, 8.0) == Half { side: :left, row: 2 }
  expect pose.half_at(20.0, 8.0) == Half { side: :right, row: 0 }
  expect pose.half_at(60.0, 8.0) is none and pose.half_at(20.0, -9.0) is none
}
