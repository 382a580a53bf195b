import ./helpers { practice }
import ./joins { Join }

fn pair(left: Size, right: Size) -> Aim { Aim { left, right } }
fn beginning(row: Size) -> Half { Half { side: :left, row } }
fn ending(row: Size) -> Half { Half { side: :right, row } }

test "choosing one half and then another makes that pair, in either order" {
  mending = practice()
  for start in open_pairs(mending) {
    for wanted in open_pairs(mending) {
      for side in Side.all {
        first = choosing(mending, start, wanted.half(side))
        expect choosing(mending, first, wanted.half(side.opposite())) == wanted
      }
    }
  }
}

test "a half that can't keep the other takes the partner that's level with it" {
  expect choosing(practice(), pair(0, 0), beginning(3)) == pair(3, 3)
  expect choosing(practice(), none, ending(2)) == pair(2, 2)
}

test "a half with no partner left can't be chosen" {
  var mending = practice()
  mending.sew(Join { left: 0, right: 1, letters: "d" })
  expect choosing(mending, pair(1, 2), ending(0)) is none
}

test "the next pair is further down, and then back at the top" {
  var mending = practice()
  mending.sew(Join { left: 1, right: 2, letters: "e" })
  expect next_loose(mending, 1) == pair(3, 3)
  mending.sew(Join { left: 3, right: 3, letters: "t" })
  expect next_loose(mending, 3) == pair(0, 0)
  mending.sew(Join { left: 0, right: 0, letters: "d" })
  expect next_loose(mending, 0) is none
}

test "stepping passes over joined beginnings, and endings that no word reaches" {
  var mending = practice()
  expect step_ending(mending, pair(0, 0), 1) == pair(0, 1)
  expect step_ending(mending, pair(0, 1), 1) == pair(0, 1)
  expect step_ending(mending, pair(0, 0), -1) == pair(0, 0)

  mending.sew(Join { left: 1, right: 1, letters: "il" })
  expect step_beginning(mending, pair(0, 0), 1) == pair(2, 2)
  expect step_beginning(mending, pair(0, 0), -1) == pair(3, 3)
}
