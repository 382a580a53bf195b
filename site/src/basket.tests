import ./helpers { practice }

const thread = Join { left: 1, right: 2, letters: "e" }

test "each cut keeps its own joins, and the oldest work goes first" {
  var basket = Basket {}
  for number in 0..most_pieces { basket.keep("gash-{number}", [thread]) }
  basket.keep("gash-0", [Join { left: 0, right: 0 }])
  basket.keep("practice", [thread])
  expect basket.joins_for("gash-0") == [Join { left: 0, right: 0 }]
  expect basket.joins_for("gash-1").is_empty() and basket.joins_for("gash-2") == [thread]
}

test "saved joins that break the rules are left out" {
  crossing = Join { left: 2, right: 1, letters: "ru" }
  misspelled = Join { left: 0, right: 0, letters: "x" }
  off_the_patch = Join { left: 90, right: 90 }
  expect resume(practice().cut, [thread, thread, crossing, misspelled, off_the_patch]).joins
    == [thread]
}
