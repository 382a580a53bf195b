expect forms_of("carry -ies ing") == ["carry", "carries", "carrying"]
expect forms_of("tie --ying") == ["tie", "tying"]
expect forms_of("the") == ["the"]

test "the list is in order, with no repeats, and has only small letters" {
  expect everyday_words.is_sorted()
    and other_words.is_sorted()
    and Set.of(words()).size == words().size
  for word in words() {
    expect word.size >= 2 and word.bytes.all(letter => letter is 'a'..='z')
  }
}

test "the list has everyday words and their forms, and no scraps" {
  for word in ["knit", "knitted", "wool", "stitches", "happier", "went", "colour", "color"] {
    expect is_word(word)
  }

  for scrap in ["", "kni", "knited", "zzz"] { expect not is_word(scrap) }
  expect is_everyday("knit") and not is_everyday("knitted")
  expect is_word("adze") and not is_everyday("adze")
}

test "a search by prefix finds what a scan does" {
  for prefix in ["", "a", "kni", "knit", "qz", "zy", "zz"] {
    expect starting_with(everyday_words, prefix)
      == everyday_words.filter(word => word.starts_with(prefix))
  }
}

test "no word has more than nine letters, which the field for a bridge relies on" {
  expect words().all(word => word.size <= 9)
}
