// Makes puzzles. Each row is a real word with some letters cut out of it, so going straight across
// always closes the cut. The rows are then swapped one at a time for ones that make it more
// interesting. Nothing here has to be right for the puzzle to be fair, since `Cut.through` has the
// last word on what can be joined and on the finest scar.
import random { Rng }
import ./cut { Cut, Row, are_near, bridge, is_allowed }
import ./finest
import ./joins { Gap, Join, count_letters }
import ./lexicon { everyday_words, is_everyday, is_word, other_words, starting_with }

part proofs/cutter

const shortest_half = 2
pub const longest_half = 4
const most_letters_lost = 3
const tries_per_row = 100

// Innocent words can be cut into these, and nobody wants them knitted in large letters.
const rude_halves: List<Text> = [
  "anal", "anus", "arse", "ass", "cock", "coon", "crap", "cum", "cunt", "dick", "fag", "fart",
  "gook", "homo", "jap", "jew", "nazi", "nig", "paki", "piss", "poo", "porn", "rape", "sex", "shit",
  "slut", "spic", "tit", "turd", "twat", "wank", "wog",
]

// The search steers around the list above, so adding to it would move cuts that never showed the
// new half. Add it here, where it only turns down a finished cut.
const more_rude_halves: List<Text> = [
  "abo", "fuc", "gyp", "mong", "pedo", "perv", "pube", "puss", "tard",
]

type Cutter { rng: Rng, bridges: Map<(Text, Text), Text?> = Map() }

// The same seed always gives the same cut.
pub fn make(row_count: Size, seed: Int) -> Cut {
  claim result.rows.size == row_count and every row in result.rows { is_cut_from_a_word(row) }
  claim every row in result.rows { not is_rude(row.beginning) and not is_rude(row.ending) }

  // It can be closed straight across, using every half.
  claim every at in 0..row_count {
    any join in result.gap.choices { join.left == at and join.right == at }
  }

  var cutter = Cutter { rng: random.new(seed) }
  var rows = cutter.rows(row_count)
  while rows.any(row => is_rude(row.beginning) or is_rude(row.ending)) {
    rows = cutter.rows(row_count)
  }

  words = lexicon.words()
  prove every at in 0..row_count { is_joined_across(rows, words, at) } by {
    rejoins(rows, words, at)
  }

  Cut.through(rows, words) else panic("a cut closes straight across")
}

// Each half has two to four letters, and they're the two ends of an everyday word.
spec fn is_cut_from_a_word(row: Row) -> Bool {
  2 <= row.beginning.size <= 4 and 2 <= row.ending.size <= 4 and any word in everyday_words {
    bridge(row.beginning, row.ending, word) is some(lost) and not lost.is_empty()
  }
}

fn Cutter.rows(edit self, count: Size) -> List<Row> {
  claim result.size == count and every row in result { is_cut_from_a_word(row) }

  var rows = List<Row>()
  while rows.size < count {
    row = @cut_a_word() else continue
    if is_fresh(row, rows) { rows.push(row) }
  }

  var interest = @interest_of(rows)
  for _ in 0..count * tries_per_row {
    at = @rng.below(count)
    row = @row_near(rows, at) else continue
    if not is_fresh(row, rows[..at] + rows[at + 1..]) { continue }

    former = replace(edit rows[at], row)
    new_interest = @interest_of(rows)
    if new_interest >= interest { interest = new_interest } else { rows[at] = former }
  }

  rows
}

pub fn is_rude(half: Str) -> Bool { rude_halves.has(half) or more_rude_halves.has(half) }

fn is_fresh(row: Row, others: [Row]) -> Bool {
  not rude_halves.any(rude => rude == row.beginning or rude == row.ending)
    and others.all(other => other.beginning != row.beginning and other.ending != row.ending)
}

// Links have to outlast upgrades of Stet. So the cutter draws only by `below` and `float`, whose
// results are promised to stay the same, as those of `between`, `chance` and `choice` aren't.
fn Cutter.half_size(edit self) -> Int {
  shortest_half + @rng.below(longest_half - shortest_half + 1)
}

fn Cutter.pick<T: Copy>(edit self, items: [T]) -> T? {
  if items.is_empty() { none } else { items[@rng.below(items.size)] }
}

fn Cutter.cut_a_word(edit self) -> Row? {
  claim if result is some(row) { is_cut_from_a_word(row) }

  cut_up(try @pick(everyday_words), @half_size(), @half_size())
}

fn cut_up(word: Str, beginning_size: Int, ending_size: Int) -> Row? {
  claim if result is some(row) {
    row.beginning.size == beginning_size
      and row.ending.size == ending_size
      and bridge(row.beginning, row.ending, word) == word[beginning_size..word.size - ending_size]
  }

  if not 1 <= word.size - beginning_size - ending_size <= most_letters_lost { return none }
  Row { beginning: word[..beginning_size], ending: word[word.size - ending_size..] }
}

// Two rows taken at random can seldom be joined, so this looks for one with a half that fits a
// neighbor of row `at`.
fn Cutter.row_near(edit self, rows: [Row], at: Int) -> Row? {
  proved require every row in rows { is_cut_from_a_word(row) }
  claim if result is some(row) { is_cut_from_a_word(row) }

  neighbor = try rows.get(at + try @pick([-2, -1, -1, 1, 1, 2]))
  if @rng.float() < 0.5 {
    link = try @pick(starting_with(everyday_words, neighbor.beginning))
    ending = (try cut_up(link, neighbor.beginning.size, @half_size())).ending
    cut_up(try @word_ending_with(ending), @half_size(), ending.size)
  } else {
    link = try @word_ending_with(neighbor.ending)
    beginning = (try cut_up(link, @half_size(), neighbor.ending.size)).beginning
    cut_up(try @pick(starting_with(everyday_words, beginning)), beginning.size, @half_size())
  }
}

fn Cutter.word_ending_with(edit self, ending: Str) -> Text? {
  @pick(everyday_words.filter(word => word.ends_with(ending)))
}

// The fewest letters that bridge two halves.
fn Cutter.shortest_bridge(edit self, beginning: Str, ending: Str) -> Text? {
  key = (Text(beginning), Text(ending))
  if not @bridges.has(key) {
    found =
      bridges_in(everyday_words, beginning, ending) + bridges_in(other_words, beginning, ending)
    @bridges[key] = found.min_by(letters => letters.size)
  }

  @bridges[key]
}

fn bridges_in(sorted: [Text], beginning: Str, ending: Str) -> List<Text> {
  starting_with(sorted, beginning).filter_map(word => bridge(beginning, ending, word))
}

// A good cut has many pairs to choose among, and rewards sliding its edges in both directions. Its
// finest scar needs only everyday words.
fn Cutter.interest_of(edit self, rows: [Row]) -> Int {
  gap = @gap_of(rows)
  best = finest.closing(gap) else panic("a cut closes straight across")
  straight = Gap { ..gap, choices: gap.choices.filter(join => join.left == join.right) }
  saving = count_letters(finest.closing(straight) else best) - count_letters(best)

  slides_up = best.count(join => join.right > join.left)
  slides_down = best.count(join => join.right < join.left)
  whole_halves = (gap.broken_left + gap.broken_right).count(is_broken => not is_broken)
  rare_words = best.count(join => {
    not is_everyday(rows[join.left].beginning + join.letters + rows[join.right].ending)
  })

  20 * min(saving, 1)
    + 6 * min(saving, rows.size / 2)
    + 8 * min(slides_up + slides_down, rows.size / 2)
    + 6 * min(min(slides_up, slides_down), 1)
    + 2 * gap.choices.size
    + rows.sum(row => min(row.beginning.size, 3) + min(row.ending.size, 3)) * 2
    - 5 * (whole_halves - rows.size * 3 / 4).abs()
    - 24 * rare_words
    - 10 * max(best.count(join => join.letters.is_empty()) - 1, 0)
}

// The gap with only the shortest bridge for each pair, which is all that the finest scar can use.
fn Cutter.gap_of(edit self, rows: [Row]) -> Gap {
  var choices = List<Join>()
  for left, row in rows {
    for right, other in rows {
      if are_near(left, right) and @shortest_bridge(row.beginning, other.ending) is some(letters) {
        choices.push(Join { left, right, letters })
      }
    }
  }

  Gap {
    broken_left: rows.map(row => not is_word(row.beginning)),
    broken_right: rows.map(row => not is_word(row.ending)),
    choices,
  }
}
