import ./helpers { practice }

const thread = Join { left: 1, right: 2, letters: "e" }

test "each cut keeps its own joins, and the oldest work goes first" {
  var basket = Basket {}
  for number in 0..most_pieces { basket.keep("gash-{number}", [thread]) }
  basket.keep("gash-0", [Join { left: 0, right: 0 }])
  basket.keep("practice", [thread])
  expect basket.joins_for("gash-0") == [Join { left: 0, right: 0 }]
  expect basket.joins_for("gash-1").is_empty() and basket.joins_for("gash-2") == [thread]
}

test "removing a cut from a full basket and putting it back leaves it as it was" {
  var full = Basket {}
  for number in 0..most_pieces { full.keep("gash-{number}", [thread]) }
  code = each("gash-0", "gash-77", "gash-199", "nick-1")
  var basket = copy full
  place = basket.place_of(code)
  basket.keep(code, [])
  expect basket.pieces == full.pieces.filter(piece => piece.code != code)
  basket.put_back(code, full.joins_for(code), place)
  expect basket == full
}

test "saved joins that break the rules are left out" {
  crossing = Join { left: 2, right: 1, letters: "ru" }
  misspelled = Join { left: 0, right: 0, letters: "x" }
  off_the_patch = Join { left: 90, right: 90 }
  expect resume(practice().cut, [thread, thread, crossing, misspelled, off_the_patch]).joins
    == [thread]
}

const codes: List<Text> = ["2027-01-08", "2027-01-09", "2027-01-07"]

fn joins_of(cut: Int) -> List<Join> {
  List.filled_by(3, at => Join { left: at, right: at + cut, letters: "ab"[..at] })
}

fn entry_of(cut: Int, joins: [Text]) -> Text {
  `{"code":"` + codes[cut] + `","joins":[` + joins.join(",") + "]}"
}

fn written(joins: [Join]) -> List<Text> {
  joins.map(join => {
    json.fill(`{"left":?,"right":?,"letters":?}`, join.left, join.right, join.letters)
  })
}

fn text_of(entries: [Text]) -> Text {
  `{"pieces":[` + entries.join(",") + `],"has_practiced":true}`
}

fn whole_entries() -> List<Text> {
  List.filled_by(3, cut => entry_of(cut, written(joins_of(cut))))
}

// Each of these is JSON, but is neither a join nor a cut's entry.
const junk: List<Text> = [
  "null",
  "7",
  `"text"`,
  "[]",
  "\{}",
  `{"left":-1,"right":0}`,
  `{"left":0,"right":1.5}`,
  `{"left":1e400,"right":99999999999999999999}`,
  `{"left":0,"right":0,"letters":4}`,
  `{"left":0,"left":1,"right":0}`,
  `{"code":"2027-01-08","joins":7}`,
  `{"code":12,"joins":[]}`,
  `{"code":"\ud800"}`,
  "[".repeat(500) + "]".repeat(500),
]

test "any joins and entries that can't be read are lost, and nothing else is" (
  spoiled_joins: [[u8?; 3]; 3],
  spoiled_entries: [u8?; 3],
) {
  var entries = List<Text>(), expected = List<List<Join>>()
  for cut in 0..3 {
    var parts = written(joins_of(cut)), kept = List<Join>()
    for at, join in joins_of(cut) {
      if spoiled_joins[cut][at] is some(pick) {
        parts[at] = junk[Int(pick) % junk.size]
      } else if spoiled_entries[cut] is none {
        kept.push(join)
      }
    }

    entries.push(
      spoiled_entries[cut].map(pick => junk[Int(pick) % junk.size]) else entry_of(cut, parts)
    )
    expected.push(kept)
  }

  found = read(text_of(entries))
  expect found?.has_practiced == true
  expect is_damaged(text_of(entries)) == (entries != whole_entries())
  for cut, code in codes { expect found?.joins_for(code) == expected[cut] }
}

test "one wrong character in a cut's entry never costs another cut, while the entry is still JSON" {
  for cut, entry in whole_entries() {
    for at in 0..entry.size {
      for wrong in ["", "-", "7", "8", "9", "x", ".", " ", ",", "\""] {
        var entries = whole_entries()
        entries[cut] = entry[..at] + wrong + entry[at + 1..]
        if json.try_decode<json.RawJson>(entries[cut]) is none { continue }
        found = read(text_of(entries))
        for other, code in codes {
          kept = found?.joins_for(code) else []
          expect other == cut or joins_of(other).all(join => kept.has(join))
        }
      }
    }
  }
}

test "text that's cut short anywhere isn't repaired" {
  text = text_of(whole_entries())
  for size in 0..text.size {
    expect read(text[..size]) is none and is_damaged(text[..size])
  }
}

test is_damaged {
  `{"pieces":[],"has_practiced":true}`  => false
  `{"has_practiced":true}`              => false
  `{"pieces":[{"code":"practice","joins":[]}],"later":1}` => false
  `{"pieces":[],"has_practiced":"yes"}` => true
  `{"piecez":[{"code":"practice","joins":[]}]}` => true
  `{"pieces":null}`                     => true
  `{"pieces":7}`                        => true
  "[]"                                  => true
  "null"                                => true
}

test "damage outside the list of cuts loses none of them" {
  text = text_of(whole_entries()).replace("true", each(junk[1..]))
  expect read(text)?.pieces == read(text_of(whole_entries()))?.pieces
}
