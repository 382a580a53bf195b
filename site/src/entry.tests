fn nicks(numbers: [u8]) -> List<Pattern> { numbers.map(number => Pattern.numbered(:nick, number)) }

fn nearest_nick(gone: u8, shown: [u8], listed: [u8]) -> Text? {
  nearest_to(:numbered(:nick, gone), nicks(shown), nicks(listed))?.code()
}

test nearest_nick {
  2, [1, 2, 3, 4], [1, 3, 4] => "nick-3"
  3, [1, 2, 3], [1, 2]       => "nick-2"
  1, [1], []                 => none
  2, [1, 2, 3, 4], [9, 1, 4] => "nick-4"
  1, [1], [9]                => "nick-9"
}
