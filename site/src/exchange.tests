import ./notation { phrase }

// On the first evening, the herders want a wide leap, a long last note and an arch, in that order.
fn first_evening(call: Str, earlier_misses: Size = 0) -> Exchange {
  Exchange(Evening(1), phrase(call), earlier_misses)
}

fn peaks(exchange: Exchange, now: Int) -> List<Bool> {
  List.filled_by(exchange.replies.size, place => exchange.is_lit(place, now))
}

test "peaks light one by one as the call reaches them" {
  // Five beats take 1,800 ms. Sound then takes 728, 2,186 and 3,644 ms to reach the herders.
  exchange = first_evening("4 10 8--")
  expect peaks(exchange, 2527) == [false, false, false]
  expect peaks(exchange, 2528) == [true, false, false]
  expect peaks(exchange, 3986) == [true, true, false]
  expect not exchange.is_harmony(5443) and exchange.is_harmony(5444)
  expect exchange.replies.map(reply => reply.answered_at) == [3256, 6172, 9088]
}

test "a herder who isn't pleased never lights a peak, but still answers" {
  exchange = first_evening("4 10 8")
  expect peaks(exchange, 60_000) == [true, false, true]
  expect not exchange.is_harmony(60_000)
  expect exchange.replies[1].answer == phrase("5- 6 7--- 8 9---")
}

test "answers come round again after four misses" {
  answers = List.filled_by(5, misses => first_evening("4 4 4", misses).replies[0].answer)
  expect Set.of(answers).size == 4 and answers[4] == answers[0]
}

test "everyone plays a winning call back" {
  expect first_evening("4 10 8--").replies.all(reply => reply.answer == phrase("4 10 8--"))
}
