// Runs of counted days. A day is given by its number, so that the next is one more.
import time { DayNumber }

// The run that ends today, or yesterday if today doesn't count yet.
pub fn current(days: Set<Int>, today: DayNumber) -> Int {
  spec last = if days.has(today) { today } else { today - 1 }
  claim is_run(days, last, result) and not days.has(last - result)

  run_up_to(days, if days.has(today) { today } else { today - 1 })
}

pub fn longest(days: Set<Int>) -> Int {
  claim any last: Int { is_run(days, last, result) }
  claim every last: Int {
    every length: Int {
      if is_run(days, last, length) { length <= result }
    }
  }

  var most = 0
  for day in days {
    if not days.has(day + 1) { most = max(most, run_up_to(days, day)) }
  }

  most
}

// Whether this many days in a row all count, up to and including `last`.
spec fn is_run(days: Set<Int>, last: Int, length: Int) -> Bool {
  length >= 0 and every day in last - length + 1..=last { days.has(day) }
}

fn run_up_to(days: Set<Int>, last: Int) -> Int {
  claim is_run(days, last, result) and not days.has(last - result)

  var length = 0
  while days.has(last - length) { length += 1 }
  length
}
