// The built-in list of words.
//
// Each line of words.txt is a family: a headword, and then the endings that make its other forms.
// A dash in an ending drops a letter first, so "carry -ies ing" is carry, carries and carrying.

const families: Str = embed "words.txt"

// The words that a dictionary would have an entry for, and then the rest, each in alphabetical
// order.
pub const headwords: List<Text> = families.lines().map(line => forms_of(line)[0]).sorted()

pub const other_forms: List<Text> =
  families.lines().flat_map(line => forms_of(line)[1..].list()).sorted()

// Every word that a join may make. Headwords come first, so that a hint or the finest scar has
// "scatter" where "scanter" would tie with it.
pub fn words() -> List<Text> { headwords + other_forms }

pub fn is_headword(word: Str) -> Bool { is_in(headwords, word) }
pub fn is_word(word: Str) -> Bool { is_headword(word) or is_in(other_forms, word) }

fn forms_of(family: Str) -> List<Text> {
  (headword, endings) = family.cut(' ')
  var forms: List<Text> = [headword]
  for ending in (endings else "").words() {
    dropped = ending.bytes.count(letter => letter == '-')
    forms.push(headword[..headword.size - dropped] + ending[dropped..])
  }

  forms
}

// The run of `sorted` whose words start with `prefix`.
pub fn starting_with(sorted: [Text], prefix: Str) -> [Text] {
  rest = sorted[sorted.partition_point(word => word < prefix)..]
  rest[..rest.partition_point(word => word.starts_with(prefix))]
}

fn is_in(sorted: [Text], word: Str) -> Bool {
  starting_with(sorted, word).first() is some(first) and first == word
}
