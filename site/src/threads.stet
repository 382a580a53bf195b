// The loose yarn in the cut: a strand for each pair that can still be joined, the frayed ends of
// the broken halves, and the cross stitches on joins with no letters.
import ./aim { Aim }
import ./course { outward }
import ./mending { Half, Mending }
import ./pose { Pose }
import ./yarn { Yarn, noise, stripe }

pub data Point { x: F64, y: F64 }

// How much a thread stands out. `width` and `light` multiply its usual ones.
pub table Emphasis | width: F64 | light: F64 | opacity: F64 {
  dim              | 1.0        | 1.0        | 0.5
  plain            | 1.0        | 1.0        | 1.0
  bold             | 1.9        | 1.45       | 1.0
}

// A curve from `from` to `to`, which is drawn toward the two `bends`.
pub data Thread {
  from: Point,
  bends: (Point, Point),
  to: Point,
  yarn: Yarn,
  emphasis: Emphasis = :plain,
}

const ends_per_half = 3

// A cross stitch is this far from the middle of its row, which keeps it clear of the letters.
const cross_rise = 3.3

// The `held` pair has the slot for its letters in place of a strand. Its halves' other strands come
// last, so that they lie over the rest.
pub fn strands(mending: Mending, pose: Pose, held: Aim?) -> List<Thread> {
  var threads = List<Thread>()
  for pair in aim.open_pairs(mending) {
    Aim { left, right } = pair

    // Strands fan out from their half, and begin under the cloth.
    if held == pair { continue }
    lean = F64(right - left)
    from = Point { x: pose.left[left].x - 1.0, y: pose.left[left].y + lean * 0.8 }
    to = Point { x: pose.right[right].x + 1.0, y: pose.right[right].y - lean * 0.8 }
    sag = 0.8 + F64(noise(left, right) % 10) * 0.1
    middle = (from.x + to.x) / 2.0
    bends = (Point { x: middle, y: from.y + sag }, Point { x: middle, y: to.y + sag })
    threads.push(Thread { from, bends, to, yarn: stripe(left), emphasis: emphasis_of(pair, held) })
  }

  threads.sorted_by(strand => Int(strand.emphasis))
}

fn emphasis_of(strand: Aim, held: Aim?) -> Emphasis {
  pair = held else return :plain
  if strand.left == pair.left or strand.right == pair.right { :bold } else { :dim }
}

// The `held` pair's ends are tucked away, to leave room for its letters.
pub fn frayed_ends(mending: Mending, pose: Pose, held: Aim?) -> List<Thread> {
  var threads = List<Thread>()
  for half in mending.loose_halves() {
    if held?.half(half.side) == half { continue }
    for number in 0..ends_per_half { threads.push(frayed_end(pose, half, number)) }
  }

  threads
}

fn frayed_end(pose: Pose, half: Half, number: Int) -> Thread {
  place = pose.place(half)
  inward = -outward(half.side)
  chance = noise(half.row * 2 + Int(half.side), number + 11)
  length = 2.6 + F64(chance % 7) * 0.3
  curl = F64(chance % 5) * 0.5 - 1.4
  y = place.y + F64(number - 1) * 1.8
  Thread {
    from: Point { x: place.x - inward, y },
    bends: (
      Point { x: place.x + inward * length * 0.7, y: y + curl },
      Point { x: place.x + inward * length, y: y - curl * 0.5 },
    ),
    to: Point { x: place.x + inward * length * 0.9, y: y + 1.5 },
    yarn: if number == 1 { :marigold } else { stripe(half.row) },
  }
}

// A join with no letters leaves no scar, so a cross stitch above and below shows that it's sewn.
pub fn cross_stitches(mending: Mending, pose: Pose) -> List<Thread> {
  var threads = List<Thread>()
  for join in mending.joins {
    if not join.letters.is_empty() { continue }
    (left, right) = (pose.left[join.left], pose.right[join.right])
    for rise in [-cross_rise, cross_rise] {
      for lean in [-0.5, 0.5] {
        from = Point { x: left.x - 1.7, y: left.y + rise - lean }
        to = Point { x: right.x + 1.7, y: right.y + rise + lean }
        threads.push(Thread { from, bends: (from, to), to, yarn: :blush })
      }
    }
  }

  threads
}
