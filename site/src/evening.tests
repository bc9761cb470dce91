import ./notation { phrase }

fn summer() -> List<Evening> { List.filled_by(summer_evenings, i => Evening(i + 1)) }

test "the first evening has the three plainest tastes" {
  first = Evening(1)
  expect first.herders.map(herder => herder.taste.name).sorted()
    == ["arch", "long_last", "wide_leap"]
  expect first.is_won_by(phrase("4 10 8--"))
  expect not first.is_won_by(phrase(each("4 10 8-", "6 10 8--", "4 10 12--")))
}

test "every evening of the summer can be drawn, and the company grows to five" {
  expect summer().map(evening => evening.herders.size) == [3, 4] + List.filled(98, 5)
}

// Evenings can still share a set of tastes, handed out in another order, as 20, 63, 67 and 92 do.
test "no two evenings give every herder the same taste" {
  expect Set.of(summer().map(evening => evening.herders)).size == summer_evenings
}

test "every taste has its turn" {
  evenings = summer()
  for liking in Taste.all {
    expect evenings.any(evening => evening.herders.any(herder => herder.taste == liking))
  }
}

test "no evening is likely to be won by a call made at random" {
  var rng = random.new(0)
  guesses = List.filled_by(300, _ => compose(edit rng))
  for evening in summer() {
    expect guesses.count(guess => evening.is_won_by(guess)) <= 15
  }
}
