expect forms_of("carry -ies ing") == ["carry", "carries", "carrying"]
expect forms_of("tie --ying") == ["tie", "tying"]
expect forms_of("the") == ["the"]

test "the list is in order, with no repeats, and has only small letters" {
  for i in 1..words.size { expect words[i - 1] < words[i] }
  for word in words {
    expect word.size >= 2 and word.bytes.all(letter => letter is 'a'..='z')
  }
}

test "the list has everyday words and their forms, and no scraps" {
  for word in ["knit", "knitted", "wool", "stitches", "happier", "went", "colour", "color"] {
    expect is_in(words, word)
  }

  for scrap in ["", "kni", "knited", "zzz"] { expect not is_in(words, scrap) }
  expect is_in(headwords, "knit") and not is_in(headwords, "knitted")
}

test "a search by prefix finds what a scan does" {
  for prefix in ["", "a", "kni", "knit", "qz", "zy", "zz"] {
    expect starting_with(words, prefix) == words.filter(word => word.starts_with(prefix))
  }
}
