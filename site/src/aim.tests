import ./helpers { practice }
import ./joins { Join }

fn pair(left: Size, right: Size) -> Aim { Aim { left, right } }
fn beginning(row: Size) -> Half { Half { side: :left, row } }
fn ending(row: Size) -> Half { Half { side: :right, row } }

test "a half can be paired with any partner that it has a strand to" {
  mending = practice()
  for wanted in open_pairs(mending) {
    for side in Side.all {
      expect choosing(mending, wanted.half(side), wanted.half(side.opposite())) == wanted
    }
  }
}

test "a half that can't have that partner takes the one that's level with it" {
  expect choosing(practice(), beginning(3), ending(0)) == pair(3, 3)
  expect choosing(practice(), ending(2), none) == pair(2, 2)
}

test "a half with no partner left can't be chosen" {
  var mending = practice()
  mending.sew(Join { left: 0, right: 1, letters: "d" })
  expect choosing(mending, ending(0), beginning(1)) is none
}

test "the next pair is further down, and then back at the top" {
  var mending = practice()
  mending.sew(Join { left: 1, right: 2, letters: "e" })
  expect next_loose(mending, 1) == pair(3, 3)
  mending.sew(Join { left: 3, right: 3, letters: "t" })
  expect next_loose(mending, 3) == pair(0, 0)
  mending.sew(Join { left: 0, right: 0, letters: "d" })
  expect next_loose(mending, 0) is none
}

test "stepping passes over joined beginnings, and endings that no word reaches" {
  var mending = practice()
  expect step_ending(mending, pair(0, 0), 1) == pair(0, 1)
  expect step_ending(mending, pair(0, 1), 1) == pair(0, 1)
  expect step_ending(mending, pair(0, 0), -1) == pair(0, 0)

  mending.sew(Join { left: 1, right: 1, letters: "il" })
  expect step_beginning(mending, pair(0, 0), 1) == pair(2, 2)
  expect step_beginning(mending, pair(0, 0), -1) == pair(3, 3)
}
