// Joins, and what it means for a set of them to close a gap. Rows count from 0 at the top.
import json { Json }

// A bridge of letters from the beginning on row `left` to the ending on row `right`.
pub data Join { left: Size, right: Size, letters: Text = "" }
Join is Json

pub fn Join.is_above(self, other: Join) -> Bool { @left < other.left and @right < other.right }

// Two joins are clear of each other if they share no half and don't cross.
pub fn Join.is_clear_of(self, other: Join) -> Bool {
  claim result
    == (@left != other.left
      and @right != other.right
      and (@left < other.left) == (@right < other.right))

  @is_above(other) or other.is_above(self)
}

// Joins that are all clear of each other can be listed from the top down, and we always do so.
pub spec fn are_in_order(joins: [Join]) -> Bool {
  every lower in 0..joins.size {
    every upper in 0..lower { joins[upper].is_above(joins[lower]) }
  }
}

pub spec fn letters_in(joins: [Join]) -> Int { joins.sum(join => join.letters.size) }

// The size of the scar that these joins leave.
pub fn count_letters(joins: [Join]) -> Int {
  claim result == letters_in(joins)

  joins.sum(join => Int(join.letters.size))
}

// What there is to mend: which halves on each side need a join, and the joins to choose from.
// The `favored` joins settle a tie between ways of closing it.
pub data Gap {
  broken_left: List<Bool>,
  broken_right: List<Bool>,
  choices: List<Join>,
  favored: List<Join> = [],
}

pub spec fn Gap.favored_in(self, joins: [Join]) -> Int { joins.count(join => @favored.has(join)) }

// Lower is better: first fewer letters, and then more favored joins.
pub fn Gap.cost(self, joins: [Join]) -> (Int, Int) {
  claim result == (letters_in(joins), -@favored_in(joins))

  (count_letters(joins), -joins.count(join => @favored.has(join)))
}

// Whether `joins` is a complete set of noncrossing joins.
pub spec fn Gap.is_closed_by(self, joins: [Join]) -> Bool { @is_closed_from(0, 0, joins) }

// The same, for the part of the gap that starts at row `left` on one side and `right` on the other.
pub spec fn Gap.is_closed_from(self, left: Int, right: Int, joins: [Join]) -> Bool {
  are_in_order(joins)
    and every join in joins {
      @choices.has(join)
        and left <= join.left < @broken_left.size
        and right <= join.right < @broken_right.size
    }
    and every row, is_broken in @broken_left {
      if is_broken and row >= left {
        any join in joins { join.left == row }
      }
    }
    and every row, is_broken in @broken_right {
      if is_broken and row >= right {
        any join in joins { join.right == row }
      }
    }
}
