// The pale knitting that fills the cut. It lies under the cloth, which hides any that isn't needed.
import ./alphabet { is_inked, letter_size }
import ./course { Stitch, whole }
import ./mending { Mending }
import ./pose { Place, Pose, bridge_width, row_pitch }
import ./yarn { Wool, Yarn, stripe }

// How many stitches of a bridge are tucked under each edge.
const tuck = 3

pub fn stitches(mending: Mending, pose: Pose) -> List<Stitch> {
  var knitted = seam(pose)
  for join in mending.joins {
    // Pale wool with no letters in it would pass for one, so that bridge is in its row's yarn.
    ground = if join.letters.is_empty() { stripe(join.left) } else { Yarn.blush }
    knitted.append(bridge(pose.left[join.left], pose.right[join.right], join.letters, ground))
  }

  knitted
}

// A bridge is knitted from left to right, as far as it's `sewn`.
fn bridge(left: Place, right: Place, letters: Str, ground: Yarn) -> List<Stitch> {
  width = whole(bridge_width(letters.size))
  done = whole(F64(width + 2 * tuck) * left.sewn.clamp(0.0, 1.0))
  var knitted = List<Stitch>()
  for course in -1..=letter_size {
    for column in -tuck..done - tuck {
      yarn: Yarn = if is_inked(letters, column - 1, course) { :pearl } else { ground }
      knitted.push(stitch_between(left, right, letters, column, course, yarn))
    }
  }

  knitted
}

// Letters that have been typed but not yet sewn hang in the cut with nothing around them.
pub fn loose_letters(left: Place, right: Place, letters: Str) -> List<Stitch> {
  var knitted = List<Stitch>()
  for course in 0..letter_size {
    for column in 0..whole(bridge_width(letters.size)) {
      if is_inked(letters, column - 1, course) {
        knitted.push(stitch_between(left, right, letters, column, course, :pearl))
      }
    }
  }

  knitted
}

fn stitch_between(
  left: Place,
  right: Place,
  letters: Str,
  column: Int,
  course: Int,
  yarn: Yarn,
) -> Stitch {
  middle = (left + right) / 2.0
  Stitch {
    x: middle.x - bridge_width(letters.size) / 2.0 + 0.5 + F64(column),
    y: middle.y + F64(course - letter_size / 2),
    wool: Wool.plain(yarn, column, course),
  }
}

// Once the cut is closed, a seam runs down it and fills what's left between the bridges.
fn seam(pose: Pose) -> List<Stitch> {
  first = whole(-row_pitch) + letter_size / 2 + 1
  length = F64(pose.left.size + 1) * row_pitch - F64(letter_size)
  places = pose.left + pose.right
  var knitted = List<Stitch>()
  for course in first..first + whole(length * pose.healed.clamp(0.0, 1.0)) {
    edges = places
      .filter(place => (place.y - F64(course)).abs() <= 2.0 * row_pitch)
      .map(place => whole(place.x))

    for column in min(edges.min() else 0, 0) - 1..=max(edges.max() else 0, 0) + 1 {
      wool = Wool.plain(:blush, column, course)
      knitted.push(Stitch { x: F64(column), y: F64(course), wool })
    }
  }

  knitted
}
