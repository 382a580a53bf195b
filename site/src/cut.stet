// A cut through rows of words: its halves, every join that they allow, and its finest scar.
import ./finest
import ./joins { Gap, Join, are_in_order, letters_in }

// How many rows above or below its own a half can stretch.
pub const reach = 2

pub data Row { beginning: Text, ending: Text }

pub type Cut {
  pub readonly rows: List<Row>,
  pub readonly gap: Gap,
  pub readonly finest: List<Join>,
}
  claim @gap.broken_left.size == @rows.size and @gap.broken_right.size == @rows.size
  claim every join in @gap.choices { join.left < @rows.size and join.right < @rows.size }
  // Every cut can be fully closed, and no way of closing it adds fewer letters than its finest.
  claim @gap.is_closed_by(@finest)
  claim every rival: List<Join> {
    if @gap.is_closed_by(rival) { letters_in(@finest) <= letters_in(rival) }
  }

// Returns none if these rows can't be closed with these words. A half that's still a word by itself
// isn't broken, so it may be joined or left alone.
pub fn Cut.through(rows: [Row], words: [Text]) -> Cut? {
  claim never panics except [prelude.Slice.sum]  // That takes more letters than an Int can count.
  claim terminates

  claim if result is some(cut) {
    cut.rows == rows
      and cut.gap.broken_left == rows.map(row => not words.has(row.beginning))
      and cut.gap.broken_right == rows.map(row => not words.has(row.ending))
      and every join: Join { cut.gap.choices.has(join) == is_allowed(rows, words, join) }
  }

  // Rows are refused only if there's no way at all to mend them.
  claim (result is none) == not any joins: List<Join> { mends(rows, words, joins) }

  // The page never shows a word that isn't listed as sewn, or as a hint.
  claim if result is some(cut) {
    every join in cut.gap.choices { words.has(cut.word(join)) }
  }

  gap = Gap {
    broken_left: rows.map(row => not words.has(row.beginning)),
    broken_right: rows.map(row => not words.has(row.ending)),
    choices: every_join(rows, words),
  }

  Cut { rows: rows.list(), finest: try finest.closing(gap), gap }
}

// Whether these joins are allowed and don't cross, and leave no half loose that isn't a word.
pub spec fn mends(rows: [Row], words: [Text], joins: [Join]) -> Bool {
  are_in_order(joins)
    and every join in joins { is_allowed(rows, words, join) }
    and every at, row in rows {
      (words.has(row.beginning) or any join in joins { join.left == at })
        and (words.has(row.ending) or any join in joins { join.right == at })
    }
}

// A join links a beginning to an ending on the same or a nearby row, and makes a listed word.
pub spec fn is_allowed(rows: [Row], words: [Text], join: Join) -> Bool {
  join.left < rows.size
    and join.right < rows.size
    and -2 <= join.left - join.right <= 2
    and spells_a_word(rows, words, join)
}

spec fn spells_a_word(rows: [Row], words: [Text], join: Join) -> Bool {
  require join.left < rows.size and join.right < rows.size

  any word in words {
    word == rows[join.left].beginning + join.letters + rows[join.right].ending
  }
}

pub fn are_near(left: Size, right: Size) -> Bool { (left - right).abs() <= reach }

fn every_join(rows: [Row], words: [Text]) -> List<Join> {
  claim every join: Join { result.has(join) == is_allowed(rows, words, join) }

  var found = List<Join>()
  for left in 0..rows.size {
    invariant every join: Join {
      found.has(join) == (join.left < left and is_allowed(rows, words, join))
    }

    found.append(joins_from(rows, words, left))
  }

  found
}

fn joins_from(rows: [Row], words: [Text], left: Size) -> List<Join> {
  proved require left < rows.size
  claim every join: Join {
    result.has(join) == (join.left == left and is_allowed(rows, words, join))
  }

  started = words.filter(word => word.starts_with(rows[left].beginning))
  var found = List<Join>()
  for right in 0..rows.size {
    invariant every join: Join {
      found.has(join)
        == (join.left == left and join.right < right and is_allowed(rows, words, join))
    }

    if are_near(left, right) { found.append(joins_between(rows, started, left, right)) }
  }

  found
}

fn joins_between(rows: [Row], words: [Text], left: Size, right: Size) -> List<Join> {
  proved require left < rows.size and right < rows.size
  claim every join: Join {
    result.has(join)
      == (join.left == left and join.right == right and spells_a_word(rows, words, join))
  }

  words
    .filter_map(word => bridge(rows[left].beginning, rows[right].ending, word))
    .map(letters => Join { left, right, letters })
}

// The letters that `word` has between this beginning and this ending, if it has both.
pub fn bridge(beginning: Str, ending: Str, word: Str) -> Text? {
  claim if result is some(letters) { word == beginning + letters + ending }
  claim every letters: Text {
    if word == beginning + letters + ending { result == letters }
  }

  rest = try word.strip_prefix(beginning)
  Text(try rest.strip_suffix(ending))
}

pub fn Cut.word(self, join: Join) -> Text {
  require join.left < @rows.size and join.right < @rows.size
  claim never panics
  claim bridge(@rows[join.left].beginning, @rows[join.right].ending, result) == join.letters

  @rows[join.left].beginning + join.letters + @rows[join.right].ending
}
