import ./helpers { best_on_nick_12, eight, eleven, nick_12, nine, sewn_on }
import ./joins { Join }

test "only a first or a finer closed scar becomes the best" {
  var album = Album {}
  for (words, expected) in [
    ("lev-ita-te", ""),
    (eleven, eleven),
    (eleven.replace("co-mm-end", "co-nt-end"), eleven),
    (nine, nine),
    ("", nine),
    (eleven, nine),
    (eight, eight),
  ] {
    album.note(nick_12, sewn_on("nick-12", words), :changed)
    expect (best_on_nick_12(album)?.joins else []) == sewn_on("nick-12", expected).joins
  }

  expect album.outcomes.size == 1 and best_on_nick_12(album)?.finest == 8
}

test "a best that doesn't close its cut is dropped, and hides no real one" {
  real = sewn_on("nick-12", nine).joins
  joins = each([], real[1..].list(), real + [Join { left: 90, right: 90 }], real.reversed())
  wrong = Outcome { pattern: nick_12, best: Best { joins, finest: 0, is_helped: false } }
  var album = Album { outcomes: [wrong] }
  album.note(nick_12, sewn_on("nick-12", ""), :opened)
  expect album.outcomes == [Outcome { pattern: nick_12 }]

  album.note(nick_12, sewn_on("nick-12", nine), :changed)
  expect best_on_nick_12(Album { outcomes: [wrong] + album.outcomes + [wrong] })?.joins == real
}

test "help marks only the bests that are made after it, and only on its own cut" {
  var album = Album {}
  album.note(:practice, sewn_on("practice", ""), :helped)
  album.note(nick_12, sewn_on("nick-12", nine), :changed)
  album.note(nick_12, sewn_on("nick-12", nine), :helped)
  album.note(nick_12, sewn_on("nick-12", nine), :changed)
  expect best_on_nick_12(album)?.is_helped == false
  album.note(nick_12, sewn_on("nick-12", eight), :changed)
  expect best_on_nick_12(album)?.is_helped == true
}

test "a day counts only when sewing closes its cut on that date, and then for good" {
  day = time.Date.parse("2027-01-07") else panic("that's a date")
  (before, after) = (day.with_day(6), day.with_day(8))
  open = sewn_on("2027-01-07", "")
  closed = basket.resume(open.cut, open.cut.finest)
  var album = Album {}
  album.note(:daily(day), open, :sewn(day))
  for event in [Event.sewn(before), :sewn(after), :changed, :opened, :helped] {
    album.note(:daily(day), closed, event)
  }

  album.note(nick_12, sewn_on("nick-12", nine), :sewn(day))
  expect album.counted_days().is_empty()

  album.note(:daily(day), closed, :sewn(day))
  album.note(:daily(day), open, :changed)
  album.note(:daily(day), closed, :sewn(after))
  expect album.counted_days().keys() == [day.day_number()]
}
