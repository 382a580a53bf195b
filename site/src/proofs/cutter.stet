part of cutter

spec fn is_joined_across(rows: [Row], words: [Text], at: Int) -> Bool {
  any join: Join {
    join.left == at and join.right == at and is_allowed(rows, words, join)
  }
}

// The letters that were cut out of a row's word join it again.
proof fn rejoins(rows: [Row], words: [Text], at: Size) {
  require at < rows.size and is_cut_from_a_word(rows[at])
  require every word in everyday_words { words.has(word) }
  claim is_joined_across(rows, words, at)

  prove every word in everyday_words {
    if bridge(rows[at].beginning, rows[at].ending, word) is some(letters) {
      is_allowed(rows, words, Join { left: at, right: at, letters })
    }
  }
}
