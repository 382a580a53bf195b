// Hints, which lead from any state to the finest scar.
import ./joins { Join, count_letters }
import ./mending { Mending }

pub type Hint = sew(Join) | unpick(Join)

// Returns none when the cut is closed with the finest scar.
pub fn next(mending: Mending) -> Hint? {
  finest = mending.cut.finest
  if mending.best_finish() is some(best) and count_letters(best) == count_letters(finest) {
    return :sew(try best.first_where(join => not mending.joins.has(join)))
  }

  in_the_way = mending.joins.first_where(join => not finest.any(other => is_as_good(join, other)))
  :unpick(in_the_way else panic("joins as good as the finest can be finished as finely"))
}

fn is_as_good(join: Join, other: Join) -> Bool {
  join.left == other.left and join.right == other.right and join.letters.size <= other.letters.size
}
