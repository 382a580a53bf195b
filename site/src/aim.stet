// Choosing which beginning and ending to join next. Only a pair that has a strand can be chosen,
// which is one that can still meet and that some word would join.
import ./mending { Half, Mending, Side }
import ./pose { Pose }

pub data Aim { left: Size, right: Size }

pub fn Aim.row(self, side: Side) -> Size {
  if side == :left { @left } else { @right }
}

pub fn Aim.half(self, side: Side) -> Half { Half { side, row: @row(side) } }

// The pairs that can be chosen, from the top down.
pub fn open_pairs(mending: Mending) -> List<Aim> {
  var pairs = List<Aim>()
  for join in mending.open_choices() {
    pair = Aim { left: join.left, right: join.right }
    if not pairs.has(pair) { pairs.push(pair) }
  }

  pairs
}

pub fn pairs_with(mending: Mending, half: Half) -> List<Aim> {
  open_pairs(mending).filter(pair => pair.half(half.side) == half)
}

// Pairs a half with whichever partner the cloth has to slide least to reach. In a tie, that's the
// one whose row is closer to its own.
pub fn nearest(mending: Mending, half: Half) -> Aim? {
  pose = Pose.at_rest(mending, none)
  pairs_with(mending, half).min_by(pair => {
    slide = (pose.left[pair.left].y - pose.right[pair.right].y).abs()
    (slide.round(), (pair.left - pair.right).abs())
  })
}

// Pairs a half with `partner` if they have a strand, and otherwise with its nearest.
pub fn choosing(mending: Mending, half: Half, partner: Half?) -> Aim? {
  wanted = pairs_with(mending, half).first_where(pair => pair.half(half.side.opposite()) == partner)
  if wanted is some(pair) { pair } else { nearest(mending, half) }
}

// Where to go on from `row`: the next broken half down, or else the first from the top.
pub fn next_loose(mending: Mending, row: Size) -> Aim? {
  mending.loose_halves()
    .sorted_by(half => half.row < row)
    .filter_map(half => nearest(mending, half))
    .first()
}

// Moves to the next beginning up or down, going round at the ends.
pub fn step_beginning(mending: Mending, current: Aim, step: Int) -> Aim {
  rows = mending.cut.rows.size
  for distance in 1..rows {
    half = Half { side: :left, row: (current.left + step * distance).floor_mod(rows) }
    if nearest(mending, half) is some(pair) { return pair }
  }

  current
}

// Slides to the beginning's next ending up or down, stopping at the ends.
pub fn step_ending(mending: Mending, current: Aim, step: Int) -> Aim {
  pairs = pairs_with(mending, current.half(:left))
  at = pairs.find(current) else return current
  pairs.get(at + step) else current
}
