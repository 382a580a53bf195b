import ./helpers { chart_of, practice }
import ./joins { Join }

fn scar_of(mending: Mending) -> List<Stitch> { stitches(mending, Pose.at_rest(mending, none)) }

test "a bridge spells its letters, level with both halves" {
  var mending = practice()
  expect scar_of(mending).is_empty()

  mending.sew(Join { left: 1, right: 1, letters: "il" })
  expect chart_of(scar_of(mending), :pearl, 8.0) == """
    #####.#....
    ..#...#....
    ..#...#....
    ..#...#....
    #####.#####
    """
}

test "the scar runs the whole length of the cut only once that's closed" {
  var mending = practice()
  mending.sew(Join { left: 0, right: 0, letters: "d" })
  mending.sew(Join { left: 3, right: 3, letters: "t" })
  expect not scar_of(mending).any(stitch => stitch.y == 6.0)

  mending.sew(Join { left: 1, right: 2, letters: "e" })
  scar = scar_of(mending)
  for course in -5..=29 { expect scar.any(stitch => stitch.y == F64(course)) }
}
