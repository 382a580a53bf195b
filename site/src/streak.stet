// Runs of counted days. A day is given by its number, so that the next is one more.
import time { DayNumber }

// The run that ends today, or yesterday if today doesn't count yet.
pub fn current(days: Set<Int>, today: DayNumber) -> Int {
  spec last = if days.has(today) { today } else { today - 1 }
  claim is_run(days, last, result) and not days.has(last - result)

  run_up_to(days, if days.has(today) { today } else { today - 1 })
}

pub fn longest(days: Set<Int>) -> Int {
  claim any last: Int { is_run(days, last, result) }
  claim not any last: Int { is_run(days, last, result + 1) }

  var most = 0
  for day in days {
    invariant any last: Int { is_run(days, last, most) }
    invariant every end in days {
      _rest.has(end) or days.has(end + 1) or not is_run(days, end, most + 1)
    }

    if not days.has(day + 1) { most = max(most, run_up_to(days, day)) }
  }

  prove every last: Int { not is_run(days, last, most + 1) } by {
    is_too_long(days, last, most + 1)
  }

  most
}

// Any run goes on to a day that isn't followed by another, so only those need to be measured.
proof fn is_too_long(days: Set<Int>, last: Int, length: Int) {
  require length > 0 and every end in days { days.has(end + 1) or not is_run(days, end, length) }
  claim not is_run(days, last, length)
  decreases Int.max_value() - last

  if days.has(last + 1) { is_too_long(days, last + 1, length) }
}

// Whether this many days in a row all count, up to and including `last`.
spec fn is_run(days: Set<Int>, last: Int, length: Int) -> Bool {
  length >= 0 and every day in last - length + 1..=last { days.has(day) }
}

fn run_up_to(days: Set<Int>, last: Int) -> Int {
  claim is_run(days, last, result) and not days.has(last - result)

  var length = 0
  while days.has(last - length) { length += 1 }
  length
}
