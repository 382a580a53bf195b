import ./helpers { eight, eleven, nine, sewn_on }
import ./joins { Join }

const nick_12 = Pattern.numbered(:nick, 12)

fn best_in(album: Album) -> Best? { album.outcome_of(nick_12, sewn_on("nick-12", "").cut).best }

test "only a first or a finer closed scar becomes the best" {
  var album = Album {}
  for (words, expected) in [
    ("lev-ita-te", ""),
    (eleven, eleven),
    (eleven.replace("co-mm-end", "co-nt-end"), eleven),
    (nine, nine),
    ("", nine),
    (eleven, nine),
    (eight, eight),
  ] {
    album.note(nick_12, sewn_on("nick-12", words), :changed)
    expect (best_in(album)?.joins else []) == sewn_on("nick-12", expected).joins
  }

  expect album.outcomes.size == 1 and best_in(album)?.finest == 8
}

test "a best that doesn't close its cut is dropped, and hides no real one" {
  real = sewn_on("nick-12", nine).joins
  joins = each([], real[1..].list(), real + [Join { left: 90, right: 90 }], real.reversed())
  wrong = Outcome { pattern: nick_12, best: Best { joins, finest: 0, is_helped: false } }
  var album = Album { outcomes: [wrong] }
  album.note(nick_12, sewn_on("nick-12", ""), :opened)
  expect album.outcomes == [Outcome { pattern: nick_12 }]

  album.note(nick_12, sewn_on("nick-12", nine), :changed)
  expect best_in(Album { outcomes: [wrong] + album.outcomes + [wrong] })?.joins == real
}

test "help marks only the bests that are made after it, and only on its own cut" {
  var album = Album {}
  album.note(:practice, sewn_on("practice", ""), :helped)
  album.note(nick_12, sewn_on("nick-12", nine), :changed)
  album.note(nick_12, sewn_on("nick-12", nine), :helped)
  album.note(nick_12, sewn_on("nick-12", nine), :changed)
  expect best_in(album)?.is_helped == false
  album.note(nick_12, sewn_on("nick-12", eight), :changed)
  expect best_in(album)?.is_helped == true
}
