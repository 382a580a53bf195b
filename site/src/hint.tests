import ./helpers { practice }
import ./pattern { Pattern }

test "a hint names a join of the finest scar, or a word that's in its way" {
  var mending = practice()
  expect next(mending) == :sew(Join { left: 0, right: 0, letters: "d" })
  mending.sew(Join { left: 0, right: 0, letters: "d" })
  mending.sew(Join { left: 1, right: 1, letters: "il" })
  expect next(mending) == :unpick(Join { left: 1, right: 1, letters: "il" })
}

test "following the hints reaches the finest scar, whatever was sewn first" {
  set_time_limit(120s)
  made = Pattern.numbered(:gash, each(0, 1, 2, 3)).cut()
  for start in 0..40 {
    var mending = Mending(made)
    for turn in 0..start % 7 {
      choices = mending.open_choices()
      if choices.is_empty() { break }
      mending.sew(choices[(start * 31 + turn * 17) % choices.size])
    }

    for _ in 0..2 * made.rows.size {
      match next(mending) else break {
        :sew(join) => mending.sew(join)
        :unpick(join) => mending.unpick(join.left)
      }
    }

    expect mending.is_closed() and mending.scar() == count_letters(made.finest)
    expect next(mending) is none
  }
}
