// Names for cuts. A name is enough to make the same cut again, so it can go in a link.
import time
import ./cut { Cut, Row, is_allowed }
import ./cutter
import ./joins { Join }
import ./lexicon

pub table Length | label: Str | rows: Size {
  nick           | "Nick"     | 5
  gash           | "Gash"     | 7
  rent           | "Rent"     | 9
}

pub const seed_count = 1_000_000
pub type Seed = Int where 0 <= it < seed_count

pub type Pattern = practice | daily(time.Date) | numbered(Length, Seed)

// Going straight across takes six letters, and sliding down to "thread" takes three.
const practice_rows: List<Row> = [
  Row { beginning: "nee", ending: "le" },
  Row { beginning: "thr", ending: "led" },
  Row { beginning: "over", ending: "ad" },
  Row { beginning: "sti", ending: "ch" },
]

pub fn Pattern.cut(self) -> Cut {
  // Every cut is played with the whole built-in list, rare words too.
  spec listed = lexicon.everyday_words + lexicon.other_words
  claim every join: Join {
    result.gap.choices.has(join) == is_allowed(result.rows, listed, join)
  }

  claim result.gap.broken_left == result.rows.map(row => not listed.has(row.beginning))
  claim result.gap.broken_right == result.rows.map(row => not listed.has(row.ending))
  claim if self is :numbered(length, _) { result.rows.size == length.rows }
  claim every row in result.rows {
    not is_kept_out(row.beginning) and not is_kept_out(row.ending)
  }

  match self {
    :practice => Cut.through(practice_rows, lexicon.words()) else panic("the practice cut closes")
    :daily(day) => cutter.make(@length().rows, day.year * 10_000 + day.month * 100 + day.day)
    :numbered(length, seed) => cutter.make(length.rows, seed * Length.all.size + Int(length))
  }
}

// The halves that no cut may show. The claim doesn't read the cutter's list, so one that's
// dropped from that is noticed.
spec fn is_kept_out(half: Str) -> Bool {
  claim result == cutter.is_rude(half)

  half is "abo" | "anal" | "anus" | "arse" | "ass" | "cock" | "coon" | "crap" | "cum" | "cunt"
    or half is "dick" | "fag" | "fart" | "fuc" | "gook" | "gyp" | "homo" | "jap" | "jew" | "mong"
    or half is "nazi" | "nig" | "paki" | "pedo" | "perv" | "piss" | "poo" | "porn" | "pube"
    or half is "puss" | "rape" | "sex" | "shit" | "slut" | "spic" | "tard" | "tit" | "turd"
    or half is "twat" | "wank" | "wog"
}

pub fn Pattern.length(self) -> Length {
  match self {
    :practice => :nick
    :daily(_) => :gash
    :numbered(length, _) => length
  }
}

// Such as "practice", "2027-03-01" or "gash-4821".
pub fn Pattern.code(self) -> Text {
  match self {
    :practice => "practice"
    :daily(day) => "{day}"
    :numbered(length, seed) => "{length.name}-{seed}"
  }
}

pub fn Pattern.from_code(code: Str) -> Pattern? {
  if code == "practice" { return :practice }
  if time.Date.parse(code) is some(day) { return :daily(day) }
  (name, number) = code.cut('-')
  :numbered(try Length.from_name(name), try Seed.of(try (try number).to_int()))
}

// A pattern is saved as its code.
pub Pattern is Shown, FromText {
  fn text(self) -> Text { @code() }
  fn read(text: Str) -> Pattern? { Pattern.from_code(text) }
}

// A link leads back to its own cut, and no two cuts share a code for their saved work.
pub proof fn code_reads_back(pattern: Pattern) {
  claim Pattern.from_code(pattern.code()) == pattern
}

const months =
  "January February March April May June July August September October November December"

pub fn Pattern.title(self) -> Text {
  match self {
    :practice => "A practice patch"
    :daily(day) => "The cut of {day.day} {months.words().list()[day.month - 1]} {day.year}"
    :numbered(length, seed) => "{length.label} no. {seed}"
  }
}
