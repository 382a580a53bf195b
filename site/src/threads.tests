import ./helpers { practice, sewn_on }
import ./joins { Join }

// The pairs of rows that the strands link, going by where their ends are drawn.
fn linked_rows(mending: Mending) -> List<(Size?, Size?)> {
  pose = Pose.at_rest(mending, none)
  strands(mending, pose, none).map(strand => {
    (pose.half_at(strand.from.x, strand.from.y)?.row, pose.half_at(strand.to.x, strand.to.y)?.row)
  })
}

test "a join takes away the strands that it uses or crosses" {
  var mending = practice()
  before = linked_rows(mending)
  expect before.has((1, 1)) and before.has((1, 2)) and before.has((2, 1))
  expect not before.has((0, 2)) and not before.has((3, 0))

  mending.sew(Join { left: 1, right: 2, letters: "e" })
  expect linked_rows(mending) == [(0, 0), (0, 1), (3, 3)]
}

test "the strands of the two held halves are bold, and lie over the rest, which are dim" {
  mending = sewn_on("rent-4821", "")
  pose = Pose.at_rest(mending, none)
  expect strands(mending, pose, none).all(strand => strand.emphasis == :plain)
  for held in aim.open_pairs(mending) {
    drawn = strands(mending, pose, held)
    expect drawn.size == aim.open_pairs(mending).size - 1
    for at, strand in drawn {
      is_held = pose.half_at(strand.from.x, strand.from.y)?.row == held.left
        or pose.half_at(strand.to.x, strand.to.y)?.row == held.right
      expect strand.emphasis == if is_held { :bold } else { :dim }
      expect is_held or drawn[..at].all(under => under.emphasis == :dim)
    }
  }
}

test "only the broken halves that aren't joined are frayed" {
  var mending = practice()
  expect frayed_ends(mending, Pose.at_rest(mending, none), none).size == 6 * ends_per_half
  mending.sew(Join { left: 0, right: 0, letters: "d" })
  expect frayed_ends(mending, Pose.at_rest(mending, none), none).size == 4 * ends_per_half
}

test "only a join with no letters is cross-stitched, over its seam and clear of its letters" {
  mending = sewn_on("2027-01-08", "ca-p-er pl--ant")
  pose = Pose.at_rest(mending, none)
  seam = (pose.left[4] + pose.right[5]) / 2.0
  crosses = cross_stitches(mending, pose)
  expect crosses.size == 4 and crosses.count(thread => thread.from.y < seam.y) == 2
  for thread in crosses {
    expect thread.from.x < seam.x < thread.to.x
    for end in [thread.from, thread.to] { expect 2.5 < (end.y - seam.y).abs() < 4.0 }
  }
}
