import codec
import sha256 { sha256 }
import ./joins { count_letters }

expect Pattern.from_code("gash-4821") == :numbered(:gash, 4821)
expect Pattern.from_code("2027-03-01")?.title() == "The cut of 1 March 2027"

test "a code reads back as its pattern" (length: Length, seed: Seed) {
  for pattern in [Pattern.practice, :numbered(length, seed)] {
    expect Pattern.from_code(pattern.code()) == pattern
  }
}

test "a damaged code is refused" {
  for code in ["", "gash", "gash-", "gash--1", "gash-1000000", "tear-1", "2027-02-30"] {
    expect Pattern.from_code(code) is none
  }
}

test "the practice patch is finest with needle, thread and stitch" {
  practice = Pattern.practice.cut()
  expect practice.finest.map(join => practice.word(join)) == ["needle", "thread", "stitch"]
}

test "a pattern always gives the same cut, and the next day's is another" {
  today = Pattern.from_code("2027-03-01") else panic("that's a date")
  tomorrow = Pattern.from_code("2027-03-02") else panic("that's a date")
  expect today.cut() == today.cut() and today.cut().rows != tomorrow.cut().rows
}

// The lists under the patch and the page's messages name a half only by its letters.
test "any link gives a cut, with no half twice on one side" (
  length: Length,
  seed: Seed,
  days: u16,
) {
  set_time_limit(120s)
  day = time.Date.parse("2027-01-01")?.plus_days(days) else panic("that's a date")
  for (pattern, count) in [(Pattern.numbered(length, seed), length.rows), (:daily(day), 7)] {
    rows = pattern.cut().rows
    expect Set.of(rows.map(row => row.beginning)).size == count
    expect Set.of(rows.map(row => row.ending)).size == count
  }
}

test "of two words that tie, the finest scar has the plainer" {
  made =
    Cut.through([Row { beginning: "sc", ending: "ter" }], lexicon.words()) else panic("it closes")
  expect made.finest.map(join => made.word(join)) == ["scatter"]
}

// The cutter's first try at each of these has a rude half, such as PEDO.
const recut_codes: List<Text> = ["2027-09-29", "2028-11-23", "nick-735", "gash-96", "gash-190"]

test "a link that would show a rude half gives another cut of the same length" {
  at = each(0..recut_codes.size)
  rows = (Pattern.from_code(recut_codes[at]) else panic("that names a cut")).cut().rows
  expect rows.size == [7, 7, 5, 7, 7][at]
  for half in "pedo tard mong abo gyp fuc puss pube perv".words() {
    expect rows.all(row => row.beginning != half and row.ending != half)
  }
}

expect lexicon.is_word("torpedo") and lexicon.is_word("custard")

// Shared links and saved work name a cut only by its code. So if one of the tests below fails, the
// change has broken links that people already have. Undo it, and don't update the test.

// A cut's rows, and the letters in its finest scar.
fn cut_for(code: Str) -> Text {
  made = (Pattern.from_code(code) else panic("no cut is named {code}")).cut()
  rows = made.rows.map(row => "{row.beginning}|{row.ending}")
  "{rows.join(" ")}: {count_letters(made.finest)}"
}

test cut_for {
  "practice"    => "nee|le thr|led over|ad sti|ch: 3"
  "2027-01-08"  => "lin|rie ca|er hid|ous st|away pl|mate hesi|ant in|nt: 8"
  "2027-01-12"  => "home|ork gues|work sea|er ov|seen salt|ater sw|el co|en: 6"
  "2027-09-28"  => "bl|per pl|dder fi|wood rip|er any|ng du|ing no|hing: 7"
  "2027-12-31"  => "ov|oat inn|ng top|er min|al cho|per app|rel ke|nel: 7"
  "2028-02-29"  => "si|late di|nal toge|her pre|er ro|ate in|und out|ng: 6"
  "0000-01-01"  => "sunl|ght base|ss nea|ess dr|all for|nate unbr|ken war|en: 8"
  "9999-12-31"  => "head|est ea|wig tas|ul re|ter of|se he|set mor|uary: 5"
  "nick-0"      => "mist|ss st|ight fort|te tol|ant sta|nate: 7"
  "nick-12"     => "lev|te hes|tate of|ial imp|tant co|end: 8"
  "nick-999999" => "del|ion de|cacy pe|ade for|ve esca|ate: 4"
  "gash-0"      => "pla|room to|ate de|dly re|ent mil|ess wait|ss ha|tone: 7"
  "gash-191"    => "bli|der re|ate boo|er fore|ord disc|ery po|less sava|nah: 5"
  "gash-4821"   => "coo|ry inq|st wo|orm win|bag un|hed pla|me ref|te: 9"
  "gash-999999" => "wort|ss ti|less di|lve dis|us tel|am des|ise like|se: 11"
  "rent-0"      => "sid|tep ov|step dru|eat an|id con|ble so|ier ca|on gla|ness blo|de: 10"
  "rent-4821"   => "rec|te fr|nt ada|ant lusc|ous fu|us junc|on ten|ion mi|ity mum|le: 8"
  "rent-999999" => "co|er af|rd far|nd door|an ou|ll po|ast ove|ran ov|rate sub|rt: 10"

  // These are second tries.
  "2027-09-29"  => "mi|on perm|te fort|ate li|ess top|er un|ed ove|oad: 5"
  "2028-11-23"  => "up|ade op|ism opt|al po|ist nu|ell fre|man arch|ic: 11"
  "nick-735"    => "roa|way fo|er part|cle tre|ure tr|late: 6"
  "gash-96"     => "per|ous des|ate de|se tr|top wo|ble su|den out|hine: 7"
  "gash-190"    => "mar|ee dev|ous ru|an re|ic di|rent ta|ion sit|er: 8"
}

fn digest_of(lines: [Text]) -> Text { codec.hex(sha256(lines.join("\n"))[..8]) }

fn digest_of_cuts(codes: [Text]) -> Text {
  digest_of(codes.filter(code => not recut_codes.has(code)).map(code => cut_for(code)))
}

// A small change to the cutter may move only one cut in many.
test "two hundred more links give the cuts that they always have" {
  set_time_limit(120s)
  (kind, digest) = each(
    ("nick", "0ea441584e93111d"),
    ("gash", "dfba7863fa1b06d3"),
    ("rent", "98a6b4791a66530b"),
    ("daily", "bfa946ed093c671f"),
  )
  codes = List.filled_by(50, at => {
    if kind == "daily" {
      "{2027 + at / 12}-{(1 + at % 12).zero_pad(2)}-{(1 + at % 28).zero_pad(2)}"
    } else {
      "{kind}-{1 + at * 19_997}"
    }
  })

  expect digest_of_cuts(codes) == digest
}

// Every day of a year, or numbers 1 to 1000 of a length.
fn codes_of(kind: Str) -> List<Text> {
  first = time.Date.parse("{kind}-01-01") else return List.filled_by(1000, at => "{kind}-{at + 1}")
  first.through(time.Date { year: first.year, month: 12, day: 31 }).map(day => "{day}")
}

// Keeping one more half out of the cutter's search moves cuts that never showed it.
test "five years of days and a thousand numbers of each length keep their cuts, but for five" {
  set_time_limit(10m)
  (kind, digest) = each(
    ("2027", "08ec6d47c15eb376"),
    ("2028", "a75dcd242fafa340"),
    ("2029", "aefd9096ab3024db"),
    ("2030", "2a82dbd343f1e9a1"),
    ("2031", "115e296ab3e4f752"),
    ("nick", "706eba011c087531"),
    ("gash", "d2db0f1bd56d1ddd"),
    ("rent", "27e31f37f62a0fe0"),
  )

  expect digest_of_cuts(codes_of(kind)) == digest
}

// One word more or less may move no cut above, and still move others or drop someone's saved join.
test "the words are the ones that links and saved work were made with" {
  expect digest_of(lexicon.everyday_words) == "30080b386c0bfcb8"
  expect digest_of(lexicon.other_words) == "c94e3ce22d2fe1d6"
}
