// Hints, which lead from any state to the finest scar.
import ./finest
import ./joins { Gap, Join, count_letters, letters_in }
import ./mending { Mending }

pub type Hint = sew(Join) | unpick(Join)

// Returns none when the cut is closed with the finest scar.
pub fn next(mending: Mending) -> Hint? {
  claim never panics except [prelude.Slice.sum]  // That takes more letters than an Int can count.
  claim terminates

  // Nobody is told to unpick while a finest scar can keep all that they've sewn.
  claim (result is some(:unpick(_))) == not any scar: List<Join> { is_on_course(mending, scar) }

  // The word to unpick is the topmost that can go without costing the player any more of the rest.
  claim if result is some(:unpick(join)) {
    mending.joins.has(join) and can_go(mending, join) and every other in mending.joins {
      if other.left < join.left { not can_go(mending, other) }
    }
  }

  // The word to sew is a new one, and keeps the player on course.
  claim if result is some(:sew(join)) {
    not mending.joins.has(join)
      and any scar: List<Join> { is_on_course(mending, scar) and scar.has(join) }
  }

  claim if result is none { is_finest_scar(mending, mending.joins) }

  if mending.best_finish() is some(best)
      and count_letters(best) == count_letters(mending.cut.finest) {
    prove if (every join in best { mending.joins.has(join) }) { best == mending.joins } by {
      same_members_sorted(best, mending.joins, (upper, lower) => upper.is_above(lower))
    }

    return :sew(try best.first_where(join => not mending.joins.has(join)))
  }

  gap = Gap { ..mending.cut.gap, favored: mending.joins }
  closest = finest.closing(gap) else panic("every cut can be closed")
  prove keeps_most(mending, closest) and not is_on_course(mending, closest)

  in_the_way = mending.joins.first_where(join => is_in_the_way(mending, gap, closest, join))
  :unpick(in_the_way else panic("no finest scar keeps every word, so the best leaves one out"))
}

// A word is in the way if the cut closes as finely without it, and keeps as many of the sewn words.
fn is_in_the_way(mending: Mending, gap: Gap, best: [Join], join: Join) -> Bool {
  proved require gap == Gap { ..mending.cut.gap, favored: mending.joins }
  proved require keeps_most(mending, best)
  claim result == can_go(mending, join)

  without = Gap { ..gap, choices: gap.choices.filter(other => other != join) }
  prove every scar: List<Join> {
    without.is_closed_by(scar) == (mending.cut.gap.is_closed_by(scar) and not scar.has(join))
  }

  finest.closing(without) is some(rival) and gap.cost(rival) == gap.cost(best)
}

// A cut can have many finest scars, of which `cut.finest` is only one.
spec fn is_finest_scar(mending: Mending, scar: [Join]) -> Bool {
  mending.cut.gap.is_closed_by(scar) and letters_in(scar) == letters_in(mending.cut.finest)
}

// Whether `scar` is a finest scar that keeps every sewn word.
spec fn is_on_course(mending: Mending, scar: [Join]) -> Bool {
  is_finest_scar(mending, scar) and every sewn in mending.joins { scar.has(sewn) }
}

// Whether `scar` is a finest scar, and no other keeps more of the sewn words.
spec fn keeps_most(mending: Mending, scar: [Join]) -> Bool {
  is_finest_scar(mending, scar) and every rival: List<Join> {
    if is_finest_scar(mending, rival) { words_kept(mending, rival) <= words_kept(mending, scar) }
  }
}

spec fn words_kept(mending: Mending, scar: [Join]) -> Int {
  scar.count(join => mending.joins.has(join))
}

spec fn can_go(mending: Mending, join: Join) -> Bool {
  any scar: List<Join> { keeps_most(mending, scar) and not scar.has(join) }
}
