expect Pattern.from_code("gash-4821") == :numbered(:gash, 4821)
expect Pattern.from_code("2027-03-01")?.title() == "The cut of 1 March 2027"

test "a code reads back as its pattern" (length: Length, seed: Seed) {
  for pattern in [Pattern.practice, :numbered(length, seed)] {
    expect Pattern.from_code(pattern.code()) == pattern
  }
}

test "a damaged code is refused" {
  for code in ["", "gash", "gash-", "gash--1", "gash-1000000", "tear-1", "2027-02-30"] {
    expect Pattern.from_code(code) is none
  }
}

test "the practice patch is finest with needle, thread and stitch" {
  practice = Pattern.practice.cut()
  expect practice.finest.map(join => practice.word(join)) == ["needle", "thread", "stitch"]
}

test "a pattern always gives the same cut, and the next day's is another" {
  today = Pattern.from_code("2027-03-01") else panic("that's a date")
  tomorrow = Pattern.from_code("2027-03-02") else panic("that's a date")
  expect today.cut() == today.cut() and today.cut().rows != tomorrow.cut().rows
}

test "of two words that tie, the finest scar has the plainer" {
  made =
    Cut.through([Row { beginning: "sc", ending: "ter" }], lexicon.words()) else panic("it closes")
  expect made.finest.map(join => made.word(join)) == ["scatter"]
}
