// The built-in list of words.
//
// Each line of words.txt is a family: a headword, and then the endings that make its other forms.
// A dash in an ending drops a letter first, so "carry -ies ing" is carry, carries and carrying.
// A question mark at the start of a line means that its headword is rare.

const families: Str = embed "words.txt"

// Puzzles are made from the everyday headwords. Rare ones, and all the other forms, are accepted
// too. Each list is in alphabetical order.
pub const everyday_words: List<Text> =
  families.lines().filter(line => not is_rare(line)).map(line => forms_of(line)[0]).sorted()

pub const other_words: List<Text> = families.lines()
  .flat_map(line => if is_rare(line) { forms_of(line[1..]) } else { forms_of(line)[1..].list() })
  .sorted()

// Every word that a join may make. Everyday ones come first, so that a hint or the finest scar has
// "scatter" where "scanter" would tie with it.
pub fn words() -> List<Text> { everyday_words + other_words }

pub fn is_everyday(word: Str) -> Bool { is_in(everyday_words, word) }
pub fn is_word(word: Str) -> Bool { is_everyday(word) or is_in(other_words, word) }

fn is_rare(family: Str) -> Bool { family.starts_with("?") }

fn forms_of(family: Str) -> List<Text> {
  (headword, endings) = family.cut(' ')
  var forms: List<Text> = [headword]
  for ending in (endings else "").words() {
    dropped = ending.bytes.count(letter => letter == '-')
    forms.push(headword[..headword.size - dropped] + ending[dropped..])
  }

  forms
}

// The run of `sorted` whose words start with `prefix`.
pub fn starting_with(sorted: [Text], prefix: Str) -> [Text] {
  rest = sorted[sorted.partition_point(word => word < prefix)..]
  rest[..rest.partition_point(word => word.starts_with(prefix))]
}

fn is_in(sorted: [Text], word: Str) -> Bool {
  starting_with(sorted, word).first() is some(first) and first == word
}
