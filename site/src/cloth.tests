import ./course { Stitch }
import ./helpers { chart_of, knit_patch, practice }
import ./joins { Join }
import ./mending { uses }
import ./scene { Scene }

fn knitted(mending: Mending) -> List<Stitch> {
  courses(mending, Pose.at_rest(mending, none), none).flat_map(line => {
    List.filled_by(line.length(), count => {
      along = F64(count) + 0.5
      Stitch { x: line.x_at(along), y: line.y_at(along), wool: line.wools[count] }
    })
  })
}

test "a beginning reads forward on the left, and an ending on the right" {
  all = knitted(practice())
  expect chart_of(all.filter(stitch => stitch.x < 0.0), :marigold, 24.0) == """
    .####.#####.#####
    #.......#.....#..
    .###....#.....#..
    ....#...#.....#..
    ####....#...#####
    """
  expect chart_of(all.filter(stitch => stitch.x > 0.0), :marigold, 24.0) == """
    .####.#...#
    #.....#...#
    #.....#####
    #.....#...#
    .####.#...#
    """
}

test "a whole half is gray, and one that's stranded is coral" {
  var mending = practice()
  expect knitted(mending).all(stitch => stitch.wool.yarn != :coral)
  expect chart_of(knitted(mending), :mist, 8.0).starts_with("#.....#####.####.\n")

  mending.sew(Join { left: 0, right: 1, letters: "d" })
  coral = knitted(mending).filter(stitch => stitch.wool.yarn == :coral)
  expect not coral.is_empty() and coral.all(stitch => stitch.x > 0.0 and stitch.y < 2.5)
}

test "the cut is open between the rows of words, and the ribbing is whole" {
  middle = knitted(practice()).filter(stitch => stitch.x.abs() < 1.0)
  expect middle.all(stitch => not -2.5 < stitch.y < 26.5)
  expect middle.any(stitch => stitch.y == -8.0) and middle.any(stitch => stitch.y == 32.0)
}

test "only the finest scar puts hearts on the ribbing" {
  var mending = practice()
  for join in copy mending.cut.finest { mending.sew(join) }
  expect chart_of(knitted(mending), :marigold, -8.0).starts_with(".##.##....##.##.")

  mending.unpick(3)
  expect chart_of(knitted(mending), :marigold, -8.0).is_blank()
  mending.sew(Join { left: 3, right: 3, letters: "t" })
  mending.unpick(1)
  mending.sew(Join { left: 1, right: 1, letters: "il" })
  mending.sew(Join { left: 2, right: 2, letters: "he" })
  expect mending.is_closed() and chart_of(knitted(mending), :marigold, -8.0).is_blank()
}

test "a click on any stitch of a row finds that row's half, however the cloth is tugged" (
  picks: [u8; 4],
  held_pick: u8?,
) {
  set_time_limit(120s)
  mending = knit_patch(picks)
  pairs = aim.open_pairs(mending)
  held = if held_pick is some(pick) and not pairs.is_empty() {
    pairs[Int(pick) % pairs.size]
  } else {
    none
  }

  pose = Scene { mending, held, draft: "", grip: none }.pose()
  for line in courses(mending, pose, held) {
    row = whole(line.rest_y / row_pitch)
    if not 0 <= row < 9 or (line.rest_y - F64(row) * row_pitch).abs() > 2.0 { continue }
    half = Half { side: line.side, row }
    for count in 0..line.length() {
      along = F64(count) + 0.5
      found = pose.half_at(line.x_at(along), line.y_at(along))

      // Either half of a sewn word unpicks it.
      expect found == half
        or (mending.join_at(half) is some(join) and found is some(other) and uses(join, other))
    }
  }
}
