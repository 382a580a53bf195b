// A cut, and the joins that have been sewn across it so far.
import ./cut { Cut, are_near }
import ./finest { is_as_fine }
import ./joins { Gap, Join, are_in_order, count_letters, letters_in }

part proofs/mending

pub type Side = left | right

pub fn Side.opposite(self) -> Side {
  if self == :left { :right } else { :left }
}

// The beginning or the ending of a row.
pub data Half { side: Side, row: Size }

pub type Refusal = already_used | too_far | crosses | not_a_word

pub type Mending { pub readonly cut: Cut, pub readonly joins: List<Join> }
  // No half is used twice, and bridges never cross.
  claim every i, one in @joins {
    every j, other in @joins {
      i == j
        or (one.left != other.left
          and one.right != other.right
          and (one.left < other.left) == (one.right < other.right))
    }
  }
  claim are_in_order(@joins)
  // Each join links nearby rows, and makes a listed word.
  claim every join in @joins { @cut.gap.choices.has(join) }

pub fn Mending.new(take cut: Cut) -> Mending {
  claim result.cut == cut and result.joins.is_empty()

  Mending { cut, joins: [] }
}

pub fn Mending.sew(edit self, join: Join) {
  spec fits = every other in old @joins { other.is_clear_of(join) }
  claim succeeds == (fits and @cut.gap.choices.has(join))
  claim if fails { identical(self, old self) } else { is_permutation(@joins, old @joins + [join]) }
  claim @cut == old @cut

  if not @has_room_for(join) or not @cut.gap.choices.has(join) { fail @refusal(join) }
  @joins.insert(@joins.find_where(other => join.is_above(other)) else @joins.size, join)
}

// Takes out the join that starts on this row, if there is one.
pub fn Mending.unpick(edit self, left: Size) {
  claim @joins == (old @joins).filter(join => join.left != left) and @cut == old @cut

  @joins.retain(join => join.left != left)
}

fn Mending.has_room_for(self, join: Join) -> Bool { @joins.all(other => other.is_clear_of(join)) }

fn Mending.refusal(self, join: Join) -> Refusal {
  if @joins.any(other => other.left == join.left or other.right == join.right) {
    return :already_used
  }

  if not are_near(join.left, join.right) { return :too_far }
  if @has_room_for(join) { :not_a_word } else { :crosses }
}

// The joins that could be sewn next.
pub fn Mending.open_choices(self) -> List<Join> {
  claim every join: Join {
    result.has(join)
      == (@cut.gap.choices.has(join) and every other in @joins { other.is_clear_of(join) })
  }

  @cut.gap.choices.filter(join => @has_room_for(join))
}

pub fn Mending.is_closed(self) -> Bool {
  claim result == @cut.gap.is_closed_by(@joins)

  for row in 0..@cut.rows.size {
    if @cut.gap.broken_left[row] and not @is_left_joined(row) { return false }
    if @cut.gap.broken_right[row] and not @is_right_joined(row) { return false }
  }

  true
}

fn Mending.is_left_joined(self, row: Int) -> Bool { @joins.any(join => join.left == row) }
fn Mending.is_right_joined(self, row: Int) -> Bool { @joins.any(join => join.right == row) }

// How many letters have been added.
pub fn Mending.scar(self) -> Int {
  claim result == letters_in(@joins)

  // Nobody is told that the finest scar is wider than one that they've made.
  claim if @cut.gap.is_closed_by(@joins) { result >= letters_in(@cut.finest) }

  count_letters(@joins)
}

// Whether the cut is closed, and no way of closing it adds fewer letters.
pub fn Mending.is_finest(self) -> Bool {
  claim result
    == (@cut.gap.is_closed_by(@joins) and every rival: List<Join> {
      if @cut.gap.is_closed_by(rival) { letters_in(@joins) <= letters_in(rival) }
    })

  @is_closed() and @scar() == count_letters(@cut.finest)
}

// The finest complete set that keeps every join so far, or none if those lead to a dead end.
pub fn Mending.best_finish(self) -> List<Join>? {
  claim if result is some(best) { @is_finished_by(best) }
  claim every rival: List<Join> {
    if @is_finished_by(rival) { is_as_fine(result, rival) }
  }

  gap = @gap_keeping_joins()
  prove every plan: List<Join> { gap.is_closed_by(plan) == @is_finished_by(plan) } by {
    keeps_every_join(self, gap, plan)
  }

  finest.closing(gap)
}

// A joined half counts as broken in this gap, and has only its own join to choose, so that stays.
fn Mending.gap_keeping_joins(self) -> Gap {
  claim is_narrowed(self, result)

  rows = @cut.rows.size
  Gap {
    broken_left: List.filled_by(rows, row => @cut.gap.broken_left[row] or @is_left_joined(row)),
    broken_right: List.filled_by(rows, row => @cut.gap.broken_right[row] or @is_right_joined(row)),
    choices: @cut.gap.choices.filter(join => @joins.has(join) or @has_room_for(join)),
  }
}

pub spec fn Mending.is_finished_by(self, joins: [Join]) -> Bool {
  @cut.gap.is_closed_by(joins) and every sewn in @joins { joins.has(sewn) }
}

pub fn Mending.join_at(self, half: Half) -> Join? {
  claim every join: Join {
    (result == join) == (@joins.has(join) and ends_at(join, half))
  }

  @joins.first_where(join => uses(join, half))
}

spec fn ends_at(join: Join, half: Half) -> Bool {
  half == Half { side: :left, row: join.left } or half == Half { side: :right, row: join.right }
}

pub fn uses(join: Join, half: Half) -> Bool {
  match half.side {
    :left => join.left == half.row
    :right => join.right == half.row
  }
}

pub fn Mending.text(self, half: Half) -> Text {
  match half.side {
    :left => @cut.rows[half.row].beginning
    :right => @cut.rows[half.row].ending
  }
}

pub fn Mending.is_broken(self, half: Half) -> Bool {
  match half.side {
    :left => @cut.gap.broken_left[half.row]
    :right => @cut.gap.broken_right[half.row]
  }
}

// The broken halves that still need a join, from the top down.
pub fn Mending.loose_halves(self) -> List<Half> {
  claim every half: Half { result.has(half) == @is_loose(half) }

  // The page shows how many there are, so none is listed twice, and 0 means that the cut is closed.
  claim every later in 0..result.size {
    every earlier in 0..later {
      result[earlier] != result[later] and result[earlier].row <= result[later].row
    }
  }

  claim result.is_empty() == @cut.gap.is_closed_by(@joins)

  var loose = List<Half>()
  for row in 0..@cut.rows.size {
    invariant every other: Half { loose.has(other) == (other.row < row and @is_loose(other)) }

    for side in Side.all {
      half = Half { side, row }
      if @is_broken(half) and @join_at(half) is none { loose.push(half) }
    }
  }

  loose
}

spec fn Mending.is_loose(self, half: Half) -> Bool {
  broken = if half.side == :left { @cut.gap.broken_left } else { @cut.gap.broken_right }
  half.row < broken.size and broken[half.row] and not any join in @joins { ends_at(join, half) }
}

// The loose halves that the joins so far have left with no partner at all.
pub fn Mending.stranded_halves(self) -> List<Half> {
  claim every half: Half {
    result.has(half)
      == (@is_loose(half) and every join in @cut.gap.choices {
        if ends_at(join, half) {
          any sewn in @joins { not sewn.is_clear_of(join) }
        }
      })
  }

  // Nobody is told that a half is out of reach while they can still close the cut.
  claim every finish: List<Join> {
    if @is_finished_by(finish) { result.is_empty() }
  }

  choices = @open_choices()
  @loose_halves().filter(half => not choices.any(join => uses(join, half)))
}
