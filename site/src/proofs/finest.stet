part of finest

// Any way to close a gap from two rows down joins those rows, or else passes over one of them.
proof fn starts_in_one_of_three_ways(gap: Gap, left: Size, right: Size, joins: List<Join>) {
  require left <= gap.broken_left.size and right <= gap.broken_right.size
  require left < gap.broken_left.size or right < gap.broken_right.size
  require gap.is_closed_from(left, right, joins)

  spec passes_left = left < gap.broken_left.size and (joins.is_empty() or joins[0].left > left)
  spec passes_right = right < gap.broken_right.size and (joins.is_empty() or joins[0].right > right)
  claim if passes_left {
    not gap.broken_left[left] and gap.is_closed_from(left + 1, right, joins)
  }

  claim if passes_right {
    not gap.broken_right[right] and gap.is_closed_from(left, right + 1, joins)
  }

  claim if not passes_left and not passes_right {
    joins.size > 0
      and joins[0].left == left
      and joins[0].right == right
      and gap.is_closed_from(left + 1, right + 1, joins[1..])
      and letters_in(joins) == joins[0].letters.size + letters_in(joins[1..])
      and gap.favored_in(joins) == gap.favored_in([joins[0]]) + gap.favored_in(joins[1..])
  }
}
