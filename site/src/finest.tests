import ./joins { count_letters }

type SmallRow = Int where 0 <= it < 4
type Length = Int where 0 <= it <= 3

test "passing over whole halves can beat going straight across" {
  gap = Gap {
    broken_left: [true, false],
    broken_right: [false, true],
    choices: [
      Join { left: 0, right: 0, letters: "a" },
      Join { left: 1, right: 1, letters: "bc" },
      Join { left: 0, right: 1, letters: "def" },
      Join { left: 0, right: 1, letters: "gh" },
    ],
  }

  expect closing(gap) == some([Join { left: 0, right: 1, letters: "gh" }])
}

test "a gap can't be closed by joins that cross" {
  choices: List<Join> = [Join { left: 0, right: 1 }, Join { left: 1, right: 0 }]
  expect closing(Gap { broken_left: [true, true], broken_right: [true, true], choices }) is none
}

test "a gap with nothing broken needs no joins" {
  expect closing(Gap { broken_left: [false], broken_right: [], choices: [] }) == some([])
}

test "favored joins settle a tie, but never cost a letter" {
  (first, second) =
    (Join { left: 0, right: 0, letters: "a" }, Join { left: 0, right: 0, letters: "b" })
  (slid, long) =
    (Join { left: 0, right: 1, letters: "c" }, Join { left: 0, right: 0, letters: "de" })
  gap = Gap {
    broken_left: [true],
    broken_right: [false, false],
    choices: [first, second, slid, long],
  }

  for join in [first, second, slid] {
    expect closing(Gap { ..gap, favored: [long, join] }) == some([join])
  }
}

// Tries every subset of the choices, and shares nothing with the code above or its claims.
fn fewest_letters_by_brute_force(gap: Gap) -> Int? {
  var subsets: List<List<Join>> = [[]]
  for choice in gap.choices {
    fitting = subsets.filter(subset => {
      subset.all(join => (join.left - choice.left) * (join.right - choice.right) > 0)
    })

    subsets.append(fitting.map(subset => subset + [choice]))
  }

  subsets
    .filter(subset => mends(gap.broken_left, subset.map(join => Int(join.left))))
    .filter(subset => mends(gap.broken_right, subset.map(join => Int(join.right))))
    .map(subset => subset.map(join => join.letters).join("").size)
    .min()
}

fn mends(broken: [Bool], joined: [Int]) -> Bool {
  for row, is_broken in broken {
    if is_broken and not joined.has(row) { return false }
  }

  true
}

test "the finest scar is the one that brute force finds" (
  left: [Bool; 4],
  right: [Bool; 4],
  pairs: [(SmallRow, SmallRow, Length); 12],
) {
  choices = pairs.map(((from, to, length)) => {
    Join { left: from, right: to, letters: "x".repeat(length) }
  })

  gap = Gap { broken_left: left.list(), broken_right: right.list(), choices }
  expect closing(gap).map(best => count_letters(best)) == fewest_letters_by_brute_force(gap)
}
