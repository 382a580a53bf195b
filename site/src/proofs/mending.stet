part of mending

// Whether `gap` is the mending's own, narrowed to the choices that its joins leave.
spec fn is_narrowed(mending: Mending, gap: Gap) -> Bool {
  whole = mending.cut.gap
  gap.broken_left.size == whole.broken_left.size
    and gap.broken_right.size == whole.broken_right.size
    and every row, is_broken in gap.broken_left {
      is_broken == (whole.broken_left[row] or any join in mending.joins { join.left == row })
    }
    and every row, is_broken in gap.broken_right {
      is_broken == (whole.broken_right[row] or any join in mending.joins { join.right == row })
    }
    and every join: Join {
      gap.choices.has(join) == (whole.choices.has(join) and agrees(mending.joins, join))
    }
}

spec fn agrees(joins: [Join], join: Join) -> Bool {
  joins.has(join) or every other in joins { other.is_clear_of(join) }
}

proof fn keeps_every_join(mending: Mending, gap: Gap, plan: [Join]) {
  require is_narrowed(mending, gap)
  claim gap.is_closed_by(plan) == mending.is_finished_by(plan)

  // A sewn join's beginning has to be joined, and the only choice for it is that join.
  if gap.is_closed_by(plan) {
    prove every sewn in mending.joins { plan.has(sewn) } by { prove gap.broken_left[sewn.left] }
  }
}
