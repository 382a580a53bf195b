import ./helpers { mending_of, practice, sew_picks }

test "a dead end is reported even when each loose half still has a strand" {
  // Once WARM is sewn, CO and FO both need the one ending that's left.
  var mending = mending_of(
    [("war", "ld"), ("wa", "ld"), ("co", "m"), ("fo", "ld")],
    ["war", "ld", "m", "warm", "wald", "cold", "fold"],
  )

  expect overview(:practice, mending, none).tone == :plain
  mending.sew(Join { left: 1, right: 2, letters: "r" })
  expect mending.stranded_halves().is_empty()
  expect overview(:practice, mending, none).text
    == "The broken halves can't all be joined now. Unpick a word to make room."
}

test "a hint says when two halves meet with nothing between them" {
  mending = mending_of([("sti", "tch")], ["stitch"])
  expect try_pair(mending, Join { left: 0, right: 0 }).text
    == "Try STI and TCH, with no letters at all."
}

test "the verdict says how many letters could be saved" {
  var mending = mending_of([("st", "ch")], ["stitch", "stomach"])
  mending.sew(Join { left: 0, right: 0, letters: "oma" })
  expect overview(:practice, mending, none).text
    == "Closed with 3 letters. Unpick and sew again, and you could save 1."
}

// As in every made cut, no half is on one side twice. Many of these pairs spell DARKEN.
test "a hint to unpick could only mean one of the sewn words" (picks: [u8; 4]) {
  var mending = mending_of(
    [("d", "n"), ("da", "ken"), ("dar", "en"), ("dark", "rken"), ("darke", "arken")],
    ["darken", "darn", "dark", "darke", "rken", "arken"],
  )

  sew_picks(edit mending, picks)
  hints = mending.joins.map(join => try_unpicking(mending, join).text)
  expect Set.of(hints).size == hints.size
}

// Tries this state of the practice patch, and each that has more words sewn below its last.
fn expect_advice_on_free_halves(mending: Mending) {
  for pair in aim.open_pairs(mending) {
    said = overview(:practice, mending, pair).text.replace("…", " ").replace(",", "")
    for word in said.replace(".", "").words() {
      for join in mending.joins {
        expect word != name_of(mending, Half { side: :left, row: join.left })
        expect word != name_of(mending, Half { side: :right, row: join.right })
      }
    }
  }

  for join in mending.open_choices() {
    if mending.joins.last() is some(last) and not last.is_above(join) { continue }
    var further = copy mending
    further.sew(join)
    expect_advice_on_free_halves(further)
  }
}

test "in no state of the practice patch does the advice name a half that's already sewn" {
  expect_advice_on_free_halves(practice())
}
