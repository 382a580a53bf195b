// What the album last heard of a cut's words in the basket.
import ./joins { Join }

pub type Seen =
  // None have been sewn, or all were unpicked.
  | no_words
  // The gist is a short text that tells one set of joins from another. If the basket has other
  // words, a page with no album sewed them. If it has none, it has forgotten these.
  | words(gist: Text)
  // The cut was removed, and its words haven't changed since.
  | removed

pub fn Seen.of(joins: [Join]) -> Seen {
  if joins.is_empty() { return :no_words }
  :words(joins.map(join => "{join.left}{join.letters}{join.right}").join(" "))
}

// All three are saved in one field. A tab that still runs an earlier version would take another
// field for damage, and drop it. Such a tab keeps this text, and replaces it just when it changes
// the words.
pub table Seen.text(self) -> Text {
  :no_words    => ""
  :words(gist) => gist
  :removed     => "removed"
}

pub table Seen.from_text(text: Str) -> Seen {
  ""        => :no_words
  "removed" => :removed
  else      => :words(text)
}

// No words can be taken for a removal, or for none, since a gist starts with a row's number.
pub proof fn seen_comes_back(joins: [Join]) {
  claim Seen.from_text(Seen.of(joins).text()) == Seen.of(joins)
}
