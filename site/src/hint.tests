import ./cut { Cut, Row }
import ./helpers { practice, practice_across, sewn_on, spelling }
import ./pattern { Pattern }

type SmallRow = Int where 0 <= it < 4
type Bridge = nothing | m | n | mn

test "a hint names a join of the finest scar, or a word that's in its way" {
  var mending = practice()
  expect next(mending) == :sew(Join { left: 0, right: 0, letters: "d" })
  mending.sew(Join { left: 0, right: 0, letters: "d" })
  mending.sew(Join { left: 1, right: 1, letters: "il" })
  expect next(mending) == :unpick(Join { left: 1, right: 1, letters: "il" })
}

// The words that the hints take out, in order, before they name a pair to sew.
fn unpicked_by_hints(edit mending: Mending) -> List<Text> {
  var words = List<Text>()
  while next(mending) is some(:unpick(join)) {
    words.push(mending.cut.word(join))
    mending.unpick(join.left)
  }

  expect next(mending) is some(:sew(_))
  words
}

test "a hint leaves the words of a finest scar other than the one that's shown" {
  var mending = sewn_on("2027-01-08", "hid-e-ous pl-ay-mate")
  expect unpicked_by_hints(edit mending) == ["playmate"]
}

test "a hint gets out of a dead end without losing a good word" {
  var mending = sewn_on("2027-01-08", "hid-e-ous in--mate")
  expect mending.best_finish() is none
  expect unpicked_by_hints(edit mending) == ["inmate"]
}

test "a hint names a word that's on the right halves but has a letter too many" {
  var mending = sewn_on("2027-01-08", "hid-e-ous st-ow-away pl-i-ant")
  expect unpicked_by_hints(edit mending) == ["pliant"]
}

test "hints take out only two of seven words that were sewn straight across" {
  var mending =
    sewn_on("2027-01-12", "home-w-ork gues-s-work sea-l-er ov-er-seen salt-w-ater sw-iv-el co-v-en")

  expect mending.is_closed() and mending.scar() == 9
  expect unpicked_by_hints(edit mending) == ["sealer", "overseen"]
  some(:sew(join)) = next(mending) else panic("there's a pair to sew")
  expect spelling(mending, join) == "ov--er"
  mending.sew(join)
  expect mending.is_finest() and mending.scar() == 6
}

test "when either of two words could stay, a hint names the upper one" {
  var mending = sewn_on("2027-01-22", "so--me ma--nia")
  expect unpicked_by_hints(edit mending) == ["mania"]
}

test "hints take out words from the top down" {
  var mending = sewn_on("practice", practice_across)
  expect unpicked_by_hints(edit mending) == ["thrilled", "overhead"]
}

test "following the hints reaches the finest scar, whatever was sewn first" {
  set_time_limit(120s)
  made = Pattern.numbered(:gash, each(0, 1, 2, 3)).cut()
  for start in 0..40 {
    var mending = Mending(made)
    for turn in 0..start % 7 {
      choices = mending.open_choices()
      if choices.is_empty() { break }
      mending.sew(choices[(start * 31 + turn * 17) % choices.size])
    }

    for _ in 0..2 * made.rows.size {
      match next(mending) else break {
        :sew(join) => mending.sew(join)
        :unpick(join) => mending.unpick(join.left)
      }
    }

    expect mending.is_closed() and mending.scar() == count_letters(made.finest)
    expect next(mending) is none
  }
}

// Four rows that close straight across with a letter each, and have some other words besides. Their
// bridges are so few and short that there are often several finest scars.
fn small_cut(is_whole: [Bool; 8], others: [(SmallRow, SmallRow, Bridge)]) -> Cut {
  halves: List<Text> = ["a", "b", "c", "d", "w", "x", "y", "z"]
  var words: List<Text> = ["amw", "bmx", "cmy", "dmz"]
  for at, half in halves {
    if is_whole[at] { words.push(half) }
  }

  for (left, right, bridge) in others {
    word = halves[left] + (if bridge == :nothing { "" } else { bridge.name }) + halves[4 + right]
    if not words.has(word) { words.push(word) }
  }

  rows = List.filled_by(4, row => Row { beginning: halves[row], ending: halves[4 + row] })
  Cut.through(rows, words) else panic("it closes straight across")
}

// Every state that a player can reach, found without the search that the hints use.
fn every_mending(made: Cut) -> List<Mending> {
  var found: List<Mending> = [Mending(made)]
  for join in made.gap.choices {
    for at in 0..found.size {
      var further = found[at]
      further.sew(join) catch _ { continue }
      found.push(further)
    }
  }

  found
}

test "from every state, the hints reach a finest scar and unpick as few words as any way could" (
  is_whole: [Bool; 8],
  others: [(SmallRow, SmallRow, Bridge); 10],
) {
  set_time_limit(120s)
  states = every_mending(small_cut(is_whole, others))
  closings = states.filter(state => state.loose_halves().is_empty())
  fewest_letters = closings.map(state => state.scar()).min()
  scars = closings.filter(state => state.scar() == fewest_letters).map(state => state.joins)

  for start in states {
    losses = scars.map(scar => start.joins.filter(join => not scar.has(join)))
    fewest_lost = losses.map(lost => lost.size).min()
    topmost = losses
      .filter(lost => lost.size == fewest_lost)
      .flat_map(lost => lost)
      .min_by(join => join.left)

    var mending = copy start, unpicked = List<Join>()
    for _ in 0..2 * start.cut.rows.size {
      match next(mending) else break {
        :sew(join) => mending.sew(join)
        :unpick(join) => {
          mending.unpick(join.left)
          unpicked.push(join)
        }
      }
    }

    expect unpicked.size == fewest_lost and unpicked.first() == topmost
    expect scars.has(mending.joins) and next(mending) is none
  }
}
