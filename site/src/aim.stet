// Choosing which beginning and ending to join next. Only a pair that has a strand can be chosen,
// which is one that can still meet and that some word would join.
import ./joins { Join }
import ./mending { Half, Mending, Side, uses }
import ./pose { Pose }

pub data Aim { left: Size, right: Size }

pub fn Aim.row(self, side: Side) -> Size {
  if side == :left { @left } else { @right }
}

pub fn Aim.half(self, side: Side) -> Half { Half { side, row: @row(side) } }

spec fn has_strand(mending: Mending, pair: Aim) -> Bool {
  any join in mending.cut.gap.choices {
    join.left == pair.left
      and join.right == pair.right
      and every sewn in mending.joins { sewn.is_clear_of(join) }
  }
}

// The pairs that can be chosen, from the top down.
pub fn open_pairs(mending: Mending) -> List<Aim> {
  claim every pair: Aim { result.has(pair) == has_strand(mending, pair) }

  var pairs = List<Aim>()
  choices = mending.open_choices()
  for at, join in choices {
    invariant every other: Aim {
      pairs.has(other)
        == any done in choices[..at] { done.left == other.left and done.right == other.right }
    }

    pair = Aim { left: join.left, right: join.right }
    if not pairs.has(pair) { pairs.push(pair) }
  }

  pairs
}

pub fn pairs_with(mending: Mending, half: Half) -> List<Aim> {
  open_pairs(mending).filter(pair => pair.half(half.side) == half)
}

// Pairs a half with whichever partner the cloth has to slide least to reach. In a tie, that's the
// one whose row is closer to its own.
pub fn nearest(mending: Mending, half: Half) -> Aim? {
  claim if result is some(pair) { has_strand(mending, pair) and pair.half(half.side) == half }
  claim every pair: Aim {
    if has_strand(mending, pair) and pair.half(half.side) == half { result is not none }
  }

  pose = Pose.at_rest(mending, none)
  pairs_with(mending, half).min_by(pair => {
    slide = (pose.left[pair.left].y - pose.right[pair.right].y).abs()
    (slide.round(), (pair.left - pair.right).abs())
  })
}

// Pairs a half with `partner` if they have a strand, and otherwise with its nearest.
pub fn choosing(mending: Mending, half: Half, partner: Half?) -> Aim? {
  claim if result is some(pair) { has_strand(mending, pair) and pair.half(half.side) == half }

  // Any pair that has a strand can be chosen, from either end.
  claim every pair: Aim {
    if has_strand(mending, pair)
        and pair.half(half.side) == half
        and pair.half(half.side.opposite()) == partner {
      result == pair
    }
  }

  wanted = pairs_with(mending, half).first_where(pair => pair.half(half.side.opposite()) == partner)
  if wanted is some(pair) { pair } else { nearest(mending, half) }
}

// The pair to hold once `half` is chosen. An ending goes with the beginning that's held, and a new
// beginning with an ending that was chosen just `earlier`.
pub fn after_choosing(mending: Mending, held: Aim?, earlier: Half?, half: Half) -> Aim? {
  claim if result is some(pair) { has_strand(mending, pair) and pair.half(half.side) == half }

  // Choosing a half that's held never changes the pair.
  claim if held is some(pair) and has_strand(mending, pair) and pair.half(half.side) == half {
    result == pair
  }

  // A held half can be the first of two that pick any pair it's in.
  claim every pair: Aim {
    first = pair.half(half.side.opposite())
    if has_strand(mending, pair)
        and pair.half(half.side) == half
        and earlier == first
        and held?.half(first.side) == first {
      result == pair
    }
  }

  keeps_partner = half.side == :right or held?.half(:left) == half
  choosing(mending, half, if keeps_partner { held?.half(half.side.opposite()) } else { earlier })
}

// Where to go on from `row`: the next broken half down, or else the first from the top.
pub fn next_loose(mending: Mending, row: Size) -> Aim? {
  claim if result is some(pair) { has_strand(mending, pair) }

  // The player is only left with nothing to sew when the cut is closed, or at a dead end.
  claim every finish: List<Join> {
    if result is none and mending.is_finished_by(finish) {
      mending.cut.gap.is_closed_by(mending.joins)
    }
  }

  loose = mending.loose_halves().sorted_by(half => half.row < row)
  prove every finish: List<Join> {
    if mending.is_finished_by(finish) and not loose.is_empty() {
      any pair: Aim {
        has_strand(mending, pair) and pair.half(loose[0].side) == loose[0]
      }
    }
  } by {
    if finish.first_where(join => uses(join, loose[0])) is some(join) {
      prove has_strand(mending, Aim { left: join.left, right: join.right })
    }
  }

  loose.filter_map(half => nearest(mending, half)).first()
}

// Moves to the next beginning up or down, going round at the ends.
pub fn step_beginning(mending: Mending, current: Aim, step: Int) -> Aim {
  claim result == current or has_strand(mending, result)

  rows = mending.cut.rows.size
  for distance in 1..rows {
    half = Half { side: :left, row: (current.left + step * distance).floor_mod(rows) }
    if nearest(mending, half) is some(pair) { return pair }
  }

  current
}

// Slides to the beginning's next ending up or down, stopping at the ends.
pub fn step_ending(mending: Mending, current: Aim, step: Int) -> Aim {
  claim result == current or has_strand(mending, result)

  pairs = pairs_with(mending, current.half(:left))
  at = pairs.find(current) else return current
  pairs.get(at + step) else current
}
