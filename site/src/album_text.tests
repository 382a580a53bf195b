import ./joins { Join }
import ./outcome { Best }

test "an album reads back from its text" (album: Album) { expect read(json.encode(album)) == album }

fn three_outcomes() -> List<Outcome> {
  joins = [Join { left: 0, right: 1, letters: "ab" }, Join { left: 2, right: 2 }]
  List.filled_by(3, at => Outcome {
    pattern: :numbered(:nick, 7 + at),
    best: Best { joins, finest: at, is_helped: at == 1 },
    is_helped: at > 0,
  })
}

test "one wrong character anywhere costs at most the outcome that it's in" {
  outcomes = three_outcomes()
  text = json.encode(Album { outcomes })
  for at in 0..text.size {
    for wrong in ["", "-", "7", "8", "x", " ", ",", "\"", "\{", "}", "[", "]", "\\"] {
      found = read(text[..at] + wrong + text[at + 1..]) else panic("any text gives an album")
      for outcome in outcomes {
        own = json.encode(outcome)
        start = text.find_bytes(own) else panic("each outcome is in the text")
        expect start <= at < start + own.size or found.outcomes.has(outcome)
      }

      expect found.was_damaged or found.outcomes.count(it => it.best is not none) == 3
    }
  }
}

test "text that's cut short keeps each outcome that's whole" {
  outcomes = three_outcomes()
  text = json.encode(Album { outcomes })
  for size in 0..text.size {
    whole = outcomes.filter(outcome => text[..size].contains(json.encode(outcome)))
    expect read(text[..size]) == Album { outcomes: whole, was_damaged: true }
  }
}

test "an outcome that can't be read is lost alone, however the text is laid out" {
  outcomes = three_outcomes()
  junk = each("7", "null", "\{}", `{"pattern":"tear-1"}`, `{"pattern":"nick-8","best":[]}`)
  text = json.encode(Album { outcomes }).replace(json.encode(outcomes[1]), junk)
  expected = Album { outcomes: [outcomes[0], outcomes[2]], was_damaged: true }
  expect read(text) == expected and read(json.pretty(text)) == expected
}
