import ./taste { Taste }

test "any seed gives a phrase, and the same one each time" (seed: Int) {
  var one = random.new(seed), other = random.new(seed)
  expect compose(edit one) == compose(edit other)
}

test "every taste turns up often enough to be found, and none is nearly always met" {
  var rng = random.new(1)
  phrases = List.filled_by(1000, _ => compose(edit rng))
  for liking in Taste.all {
    expect 30 <= phrases.count(phrase => liking.is_met_by(phrase)) <= 500
  }
}
