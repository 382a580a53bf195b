import ./cut { Row }
import ./helpers { sew_picks }

type SomeRow = Int where 0 <= it <= 4
type Letters = nothing | d | e | t | il | he
type Step = sew(SomeRow, SomeRow, Letters) | choose(u8) | unpick(SomeRow)

const few_words: List<Text> = [
  "led",
  "needle",
  "needled",
  "over",
  "overhead",
  "overruled",
  "stitch",
  "thread",
  "thrilled",
]

const rows: List<Row> = [
  Row { beginning: "nee", ending: "le" },
  Row { beginning: "thr", ending: "led" },
  Row { beginning: "over", ending: "ad" },
  Row { beginning: "sti", ending: "ch" },
]

fn fresh() -> Mending {
  Mending(Cut.through(rows, few_words) else panic("it closes"))
}

fn join(left: Size, right: Size, letters: Str) -> Join { Join { left, right, letters } }

test "the cut closes when its last broken half is joined, and whole ones may be left" {
  var mending = fresh()
  mending.sew(join(3, 3, "t"))
  mending.sew(join(0, 0, "d"))
  expect not mending.is_closed()
  expect mending.loose_halves() == [Half { side: :left, row: 1 }, Half { side: :right, row: 2 }]
  mending.sew(join(1, 2, "e"))
  expect mending.is_closed() and mending.scar() == 3
  expect mending.joins.map(each => mending.cut.word(each)) == ["needle", "thread", "stitch"]
}

test "each refusal gives its reason" {
  var mending = fresh()
  mending.sew(join(1, 2, "e"))
  expect mending.sew(join(1, 1, "il")) fails Refusal.already_used
  expect mending.sew(join(2, 2, "he")) fails Refusal.already_used
  expect mending.sew(join(2, 1, "ru")) fails Refusal.crosses
  expect mending.sew(join(0, 3, "x")) fails Refusal.too_far
  expect mending.sew(join(0, 0, "x")) fails Refusal.not_a_word
}

test "a join can strand a half, until it's unpicked" {
  var mending = fresh()
  mending.sew(join(0, 1, "d"))
  expect mending.stranded_halves() == [Half { side: :right, row: 0 }]
  expect mending.best_finish() is none
  mending.unpick(0)
  expect mending.stranded_halves().is_empty() and mending.best_finish() == some(mending.cut.finest)
}

test "the best finish keeps a join that the finest scar doesn't have" {
  var mending = fresh()
  mending.sew(join(1, 1, "il"))
  best = mending.best_finish() else panic("it closes")
  expect best.map(each => each.letters) == ["d", "il", "he", "t"]
}

test "what's reported stays consistent, whatever is sewn and unpicked" (steps: List<Step>) {
  var mending = fresh()
  for step in steps {
    match step {
      :sew(left, right, letters) => {
        mending.sew(
          join(left, right, if letters == :nothing { "" } else { letters.name })
        ) catch _ {}
      }
      :choose(number) => sew_picks(edit mending, [number])
      :unpick(left) => mending.unpick(left)
    }

    expect mending.is_closed() == mending.loose_halves().is_empty()
    expect mending.stranded_halves().is_empty() or mending.best_finish() is none
  }
}
