import ./cloth
import ./course { Course }
import ./helpers { chart_of, mending_of, practice, sew_picks }
import ./joins { Join }

fn scar_of(mending: Mending) -> List<Stitch> { stitches(mending, Pose.at_rest(mending, none)) }

test "a bridge spells its letters, level with both halves" {
  var mending = practice()
  expect scar_of(mending).is_empty()

  mending.sew(Join { left: 1, right: 1, letters: "il" })
  expect chart_of(scar_of(mending), :pearl, 8.0) == """
    #####.#....
    ..#...#....
    ..#...#....
    ..#...#....
    #####.#####
    """
}

test "the scar runs the whole length of the cut only once that's closed" {
  var mending = practice()
  mending.sew(Join { left: 0, right: 0, letters: "d" })
  mending.sew(Join { left: 3, right: 3, letters: "t" })
  expect not scar_of(mending).any(stitch => stitch.y == 6.0)

  mending.sew(Join { left: 1, right: 2, letters: "e" })
  scar = scar_of(mending)
  for course in -5..=29 { expect scar.any(stitch => stitch.y == F64(course)) }
}

// The yarn that shows at `x` in one line of a sewn word, where the cloth lies over the scar.
fn yarn_at(sides: [Course], under: [Stitch], x: F64) -> Yarn? {
  for side in reverse sides {
    along = (x - side.edge) * course.outward(side.side)
    if along > 0.0 { return side.wools[whole(along - 0.5)].yarn }
  }

  under.last_where(stitch => stitch.x == x)?.wool.yarn
}

// A sewn word as a player sees it, a column at a time from its first letter to its last.
fn columns_of(mending: Mending, join: Join) -> List<List<Yarn?>> {
  pose = Pose.at_rest(mending, none)
  (knitted, scar) = (cloth.courses(mending, pose, none), stitches(mending, pose))
  (left, right) = (pose.left[join.left], pose.right[join.right])
  var columns = List.filled(whole(right.x - left.x) + 12, List<Yarn?>())
  for offset in [-2.0, -1.0, 0.0, 1.0, 2.0] {
    sides = knitted.filter(line => {
      row = if line.side == :left { join.left } else { join.right }
      line.rest_y == F64(row) * row_pitch + offset
    })

    under = scar.filter(stitch => stitch.y == left.y + offset)
    for at in 0..columns.size {
      columns[at].push(yarn_at(sides, under, left.x - 5.5 + F64(at)))
    }
  }

  columns
}

// The gold and white stitches of each column that has any, which are what a player reads.
fn strokes(columns: [List<Yarn?>]) -> List<List<Bool>> {
  columns
    .map(column => column.map(yarn => yarn is some(:marigold | :pearl)))
    .filter(column => column.has(true))
}

fn strokes_of(word: Str) -> List<List<Bool>> {
  List
    .filled_by(word.size * 6, column => List.filled_by(5, line => is_inked(word, column, line)))
    .filter(column => column.has(true))
}

fn is_pale(yarn: Yarn) -> Bool { yarn.red + yarn.green + yarn.blue > 300 }

test "a sewn word reads as itself, and is only pale where letters were added" (
  picks: [u8; 4],
  is_closed: Bool,
) {
  set_time_limit(120s)

  // With whole halves the cut is always closed, and without them four joins can't close it.
  var words: List<Text> = ["at", "ant", "aunt", "adept"]
  if is_closed { words.append(["a", "t"]) }
  var mending = mending_of(List.filled(5, ("a", "t")), words)
  sew_picks(edit mending, picks)
  expect mending.is_closed() == is_closed
  for join in mending.joins {
    columns = columns_of(mending, join)
    expect columns.all(column => not column.has(none))
    expect strokes(columns) == strokes_of(mending.cut.word(join))

    between_halves = columns[5..columns.size - 5].flat_map(column => column)
    expect between_halves.any(shown => shown is some(yarn) and is_pale(yarn))
      == (join.letters.size > 0)

    // A wider space than two stitches would part it into two words.
    for at in 0..columns.size - 2 { expect not strokes(columns[at..at + 3]).is_empty() }
  }
}
