import ./joins { count_letters }

const few_words: List<Text> = ["car", "carpet", "carrot", "parrot", "pet", "rot", "trumpet", "trot"]

fn row(beginning: Str, ending: Str) -> Row { Row { beginning, ending } }

expect bridge("kn", "ed", "knitted") == "itt"
expect bridge("car", "pet", "carpet") == ""
expect bridge("kn", "ed", "knits") is none

// The two halves can't share the word's middle letter.
expect bridge("car", "rt", "cart") is none

test "a cut knows which halves are broken, and every word that spans it" {
  cut = Cut.through([row("tru", "pet"), row("car", "ot")], few_words) else panic("it closes")
  expect cut.gap.broken_left == [true, false] and cut.gap.broken_right == [false, true]
  expect cut.gap.choices.map(join => cut.word(join)) == ["trumpet", "carpet", "carrot"]
  expect cut.finest.map(join => cut.word(join)) == ["trumpet", "carrot"]
  expect count_letters(cut.finest) == 2
}

test "a half stretches two rows, but not three" {
  spare = row("car", "pet")
  expect Cut.through([row("pa", "pet"), spare, row("car", "ot")], ["car", "pet", "parrot"])
    is not none
  expect Cut.through([row("pa", "pet"), spare, spare, row("car", "ot")], ["car", "pet", "parrot"])
    is none
}
