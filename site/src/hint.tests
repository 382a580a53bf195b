import ./helpers { practice, sewn_on, spelling }
import ./pattern { Pattern }

test "a hint names a join of the finest scar, or a word that's in its way" {
  var mending = practice()
  expect next(mending) == :sew(Join { left: 0, right: 0, letters: "d" })
  mending.sew(Join { left: 0, right: 0, letters: "d" })
  mending.sew(Join { left: 1, right: 1, letters: "il" })
  expect next(mending) == :unpick(Join { left: 1, right: 1, letters: "il" })
}

// The words that the hints take out, in order, before they name a pair to sew.
fn unpicked_by_hints(edit mending: Mending) -> List<Text> {
  var words = List<Text>()
  while next(mending) is some(:unpick(join)) {
    words.push(mending.cut.word(join))
    mending.unpick(join.left)
  }

  expect next(mending) is some(:sew(_))
  words
}

test "a hint leaves the words of a finest scar other than the one that's shown" {
  var mending = sewn_on("2027-01-08", "hid-e-ous pl-ay-mate")
  expect unpicked_by_hints(edit mending) == ["playmate"]
}

test "a hint gets out of a dead end without losing a good word" {
  var mending = sewn_on("2027-01-08", "hid-e-ous in--mate")
  expect mending.best_finish() is none
  expect unpicked_by_hints(edit mending) == ["inmate"]
}

test "a hint names a word that's on the right halves but has a letter too many" {
  var mending = sewn_on("2027-01-08", "hid-e-ous st-ow-away pl-i-ant")
  expect unpicked_by_hints(edit mending) == ["pliant"]
}

test "hints take out only two of seven words that were sewn straight across" {
  var mending =
    sewn_on("2027-01-12", "home-w-ork gues-s-work sea-l-er ov-er-seen salt-w-ater sw-iv-el co-v-en")

  expect mending.is_closed() and mending.scar() == 9
  expect unpicked_by_hints(edit mending) == ["sealer", "overseen"]
  some(:sew(join)) = next(mending) else panic("there's a pair to sew")
  expect spelling(mending, join) == "ov--er"
  mending.sew(join)
  expect mending.is_finest() and mending.scar() == 6
}

test "when either of two words could stay, a hint names the upper one" {
  var mending = sewn_on("2027-01-22", "so--me ma--nia")
  expect unpicked_by_hints(edit mending) == ["mania"]
}

test "hints take out words from the top down" {
  var mending = sewn_on("practice", "nee-d-le thr-il-led over-he-ad sti-t-ch")
  expect unpicked_by_hints(edit mending) == ["thrilled", "overhead"]
}

test "following the hints reaches the finest scar, whatever was sewn first" {
  set_time_limit(120s)
  made = Pattern.numbered(:gash, each(0, 1, 2, 3)).cut()
  for start in 0..40 {
    var mending = Mending(made)
    for turn in 0..start % 7 {
      choices = mending.open_choices()
      if choices.is_empty() { break }
      mending.sew(choices[(start * 31 + turn * 17) % choices.size])
    }

    for _ in 0..2 * made.rows.size {
      match next(mending) else break {
        :sew(join) => mending.sew(join)
        :unpick(join) => mending.unpick(join.left)
      }
    }

    expect mending.is_closed() and mending.scar() == count_letters(made.finest)
    expect next(mending) is none
  }
}
