import ./helpers { eight, eleven, nine, sewn_on }
import ./joins { Join }
import ./workbox { Saved, Workbox }

const nick_12 = Pattern.numbered(:nick, 12)

fn best_in(album: Album) -> Best? { album.outcome_of(nick_12, sewn_on("nick-12", "").cut).best }

test "only a first or a finer closed scar becomes the best" {
  var album = Album {}
  for (words, expected) in [
    ("lev-ita-te", ""),
    (eleven, eleven),
    (eleven.replace("co-mm-end", "co-nt-end"), eleven),
    (nine, nine),
    ("", nine),
    (eleven, nine),
    (eight, eight),
  ] {
    album.note(nick_12, sewn_on("nick-12", words), :changed)
    expect (best_in(album)?.joins else []) == sewn_on("nick-12", expected).joins
  }

  expect album.outcomes.size == 1 and best_in(album)?.finest == 8
}

test "a best that doesn't close its cut is dropped, and hides no real one" {
  real = sewn_on("nick-12", nine).joins
  joins = each([], real[1..].list(), real + [Join { left: 90, right: 90 }], real.reversed())
  wrong = Outcome { pattern: nick_12, best: Best { joins, finest: 0, is_helped: false } }
  var album = Album { outcomes: [wrong] }
  album.note(nick_12, sewn_on("nick-12", ""), :opened)
  expect album.outcomes == [Outcome { pattern: nick_12 }]

  album.note(nick_12, sewn_on("nick-12", nine), :changed)
  expect best_in(Album { outcomes: [wrong] + album.outcomes + [wrong] })?.joins == real
}

test "help marks only the bests that are made after it, and only on its own cut" {
  var album = Album {}
  album.note(:practice, sewn_on("practice", ""), :helped)
  album.note(nick_12, sewn_on("nick-12", nine), :changed)
  album.note(nick_12, sewn_on("nick-12", nine), :helped)
  album.note(nick_12, sewn_on("nick-12", nine), :changed)
  expect best_in(album)?.is_helped == false
  album.note(nick_12, sewn_on("nick-12", eight), :changed)
  expect best_in(album)?.is_helped == true
}

test "an album reads back from its text" (album: Album) { expect read(json.encode(album)) == album }

fn three_outcomes() -> List<Outcome> {
  joins = [Join { left: 0, right: 1, letters: "ab" }, Join { left: 2, right: 2 }]
  List.filled_by(3, at => Outcome {
    pattern: :numbered(:nick, 7 + at),
    best: Best { joins, finest: at, is_helped: at == 1 },
    is_helped: at > 0,
  })
}

test "one wrong character anywhere costs at most the outcome that it's in" {
  outcomes = three_outcomes()
  text = json.encode(Album { outcomes })
  for at in 0..text.size {
    for wrong in ["", "-", "7", "8", "x", " ", ",", "\"", "\{", "}", "[", "]", "\\"] {
      found = read(text[..at] + wrong + text[at + 1..]) else panic("any text gives an album")
      for outcome in outcomes {
        own = json.encode(outcome)
        start = text.find_bytes(own) else panic("each outcome is in the text")
        expect start <= at < start + own.size or found.outcomes.has(outcome)
      }

      expect found.was_damaged or found.outcomes.count(it => it.best is not none) == 3
    }
  }
}

test "text that's cut short keeps each outcome that's whole" {
  outcomes = three_outcomes()
  text = json.encode(Album { outcomes })
  for size in 0..text.size {
    whole = outcomes.filter(outcome => text[..size].contains(json.encode(outcome)))
    expect read(text[..size]) == Album { outcomes: whole, was_damaged: true }
  }
}

test "an outcome that can't be read is lost alone, however the text is laid out" {
  outcomes = three_outcomes()
  junk = each("7", "null", "\{}", `{"pattern":"tear-1"}`, `{"pattern":"nick-8","best":[]}`)
  text = json.encode(Album { outcomes }).replace(json.encode(outcomes[1]), junk)
  expected = Album { outcomes: [outcomes[0], outcomes[2]], was_damaged: true }
  expect read(text) == expected and read(json.pretty(text)) == expected
}

test "work from a page with no album is taken in once, and gives a best only if it's closed" {
  (words, letters) = each((nine, some(9)), ("lev-ita-te", none))
  var work = Basket {}, album = Album {}

  // The page opens such work without the join that the rules refuse.
  work.keep("nick-12", sewn_on("nick-12", words).joins + [Join { left: 90, right: 90 }])
  work.keep("tear-1", [Join { left: 0, right: 0 }])
  for _ in 0..2 { album.take_in(work) }
  expect album.outcomes.size == 1

  // Help that comes before the check is still later than the scar.
  album.note(nick_12, sewn_on("nick-12", ""), :helped)
  album.take_in(work)
  [outcome] = album.outcomes else panic("one cut has one outcome")
  expect outcome.best?.letters() == letters and outcome.best?.is_helped != true
  expect outcome.unchecked.is_empty()
}

test "what such a page sews later is taken in too, and what this one sews isn't" {
  var box = Workbox(Saved {})
  box.note(nick_12, sewn_on("nick-12", eleven), :changed)
  var work = box.basket(), album = box.album
  album.take_in(work)
  expect album.outcomes.size == 1

  album.note(nick_12, sewn_on("nick-12", eleven), :helped)
  work.keep("nick-12", sewn_on("nick-12", nine).joins)
  album.take_in(work)
  expect best_in(album)?.letters() == 9 and best_in(album)?.is_helped == true
}

test "a day counts only when sewing closes its cut on that date, and then for good" {
  day = time.Date.parse("2027-01-07") else panic("that's a date")
  (before, after) = (day.with_day(6), day.with_day(8))
  open = sewn_on("2027-01-07", "")
  closed = basket.resume(open.cut, open.cut.finest)
  var album = Album {}
  album.note(:daily(day), open, :sewn(day))
  for event in [Event.sewn(before), :sewn(after), :changed, :opened, :helped] {
    album.note(:daily(day), closed, event)
  }

  album.note(nick_12, sewn_on("nick-12", nine), :sewn(day))
  expect album.counted_days().is_empty()

  album.note(:daily(day), closed, :sewn(day))
  album.note(:daily(day), open, :changed)
  album.note(:daily(day), closed, :sewn(after))
  expect album.counted_days().keys() == [day.day_number()]
}

test "a cut that's removed before it's checked still gets its best, and stays removed" {
  var earlier = Basket {}
  earlier.keep("nick-12", sewn_on("nick-12", nine).joins)
  var box = Workbox(Saved { basket: earlier })
  _ = box.look_at(:practice, sewn_on("practice", ""))
  _ = box.remove(nick_12)
  _ = box.look_at(nick_12, sewn_on("nick-12", ""))
  expect best_in(box.album)?.letters() == 9 and box.album.outcomes.all(it => it.is_removed())
}
