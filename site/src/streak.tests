// Each mark is a day, and the last is today.
fn streaks_of(marks: Str) -> (Int, Int) {
  var days = Set<Int>()
  for day, mark in marks.bytes {
    if mark == '#' { days.add(day) }
  }

  (current(days, marks.size - 1), longest(days))
}

test streaks_of {
  "."        => (0, 0)
  "#"        => (1, 1)
  "##.#"     => (1, 2)
  "##.#."    => (1, 2)
  "##.#.."   => (0, 2)
  "#.###"    => (3, 3)
  "#.###.##" => (2, 3)
}

test "a day after today, as from another time zone, isn't in the streak" {
  days = Set.of([7, 5, 6])
  expect current(days, 6) == 2 and current(days, 4) == 0 and longest(days) == 3
}
