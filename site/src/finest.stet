// Finds the finest scar. This works as an edit distance does: the best way to close a gap from two
// rows down either passes over a half that isn't broken, or joins those two rows.
import ./joins { Gap, Join, letters_in }

part proofs/finest

// Returns the complete set of joins that has the fewest letters, or none if the gap can't be
// closed. Of several such sets, it returns one with the most favored joins.
pub fn closing(gap: Gap) -> List<Join>? {
  claim never panics except [prelude.Slice.sum]  // That takes more letters than an Int can count.
  claim if result is some(best) { gap.is_closed_by(best) }
  claim every rival: List<Join> {
    if gap.is_closed_by(rival) { is_as_good(gap, result, rival) }
  }

  var line = List<List<Join>?>()
  for left in reverse 0..gap.broken_left.size + 1 {
    // From the bottom up, `line` has the finest plan from this row and each row on the right.
    invariant if left <= gap.broken_left.size { is_finest_line(gap, left, line) }

    line = finest_line(gap, left, line)
  }

  line[0]
}

pub spec fn is_as_fine(plan: List<Join>?, rival: [Join]) -> Bool {
  plan is some(joins) and letters_in(joins) <= letters_in(rival)
}

spec fn is_as_good(gap: Gap, plan: List<Join>?, rival: [Join]) -> Bool {
  is_as_fine(plan, rival)
    and plan is some(joins)
    and if letters_in(joins) == letters_in(rival) { gap.favored_in(joins) >= gap.favored_in(rival) }
}

spec fn is_finest(gap: Gap, left: Int, right: Int, plan: List<Join>?) -> Bool {
  (if plan is some(joins) { gap.is_closed_from(left, right, joins) }) and every rival: List<Join> {
    if gap.is_closed_from(left, right, rival) { is_as_good(gap, plan, rival) }
  }
}

spec fn is_finest_line(gap: Gap, left: Int, line: [List<Join>?]) -> Bool {
  line.size == gap.broken_right.size + 1
    and every right, plan in line { is_finest(gap, left, right, plan) }
}

// The finest plan from row `left` and each row on the right, given those for the row below it.
fn finest_line(gap: Gap, left: Size, below: [List<Join>?]) -> List<List<Join>?> {
  proved require left <= gap.broken_left.size
  proved require if left < gap.broken_left.size { is_finest_line(gap, left + 1, below) }
  claim is_finest_line(gap, left, result)

  var line = List<List<Join>?>.filled(gap.broken_right.size + 1, none)
  for right in reverse 0..gap.broken_right.size + 1 {
    line[right] = finest_from(gap, left, right, line, below)
  }

  line
}

fn finest_from(
  gap: Gap,
  left: Size,
  right: Size,
  line: [List<Join>?],
  below: [List<Join>?],
) -> List<Join>? {
  proved require left <= gap.broken_left.size and right <= gap.broken_right.size
  proved require if left < gap.broken_left.size { is_finest_line(gap, left + 1, below) }
  proved require line.size == gap.broken_right.size + 1
  proved require if right < gap.broken_right.size {
    is_finest(gap, left, right + 1, line[right + 1])
  }

  claim is_finest(gap, left, right, result)

  has_left = left < gap.broken_left.size
  has_right = right < gap.broken_right.size
  if not has_left and not has_right { return some([]) }

  past_left = if has_left and not gap.broken_left[left] { below[right] } else { none }
  past_right = if has_right and not gap.broken_right[right] { line[right + 1] } else { none }
  joined = if has_left and has_right {
    join_above(gap, left, right, below[right + 1])
  } else {
    none
  }

  best = finer(gap, finer(gap, past_left, past_right), joined)

  prove every rival: List<Join> {
    if gap.is_closed_from(left, right, rival) { is_as_good(gap, best, rival) }
  } by {
    starts_in_one_of_three_ways(gap, left, right, rival)
  }

  best
}

// Puts the shortest join between two rows on top of the plan for the rest.
fn join_above(gap: Gap, left: Size, right: Size, rest: List<Join>?) -> List<Join>? {
  below = try rest
  [try shortest(gap, left, right)] + below
}

pub fn shortest(gap: Gap, left: Size, right: Size) -> Join? {
  claim if result is some(join) {
    gap.choices.has(join) and join.left == left and join.right == right
  }

  claim every other in gap.choices {
    if other.left == left and other.right == right {
      result is some(join)
        and join.letters.size <= other.letters.size
        and if join.letters.size == other.letters.size and gap.favored.has(other) {
          gap.favored.has(join)
        }
    }
  }

  gap.choices
    .filter(join => join.left == left and join.right == right)
    .min_by(join => (join.letters.size, not gap.favored.has(join)))
}

fn finer(gap: Gap, first: List<Join>?, second: List<Join>?) -> List<Join>? {
  one = first else return second
  other = second else return first
  if gap.cost(one) <= gap.cost(other) { first } else { second }
}
