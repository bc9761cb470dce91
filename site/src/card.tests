import ./evening { Alp }
import ./notation { phrase, written }

fn listed(card: Card) -> List<Text> {
  card.evidence.map(piece => "{piece.kind.name} {piece.number}: {written(piece.phrase)}")
}

// On the first evening, Vreni wants a wide leap.
fn vreni_after(calls: [Str], is_awaited: Bool = false) -> Card {
  tonight = Evening(1)
  Card(tonight, tonight.herders[0], Sitting { calls: calls.map(call => phrase(call)) }, is_awaited)
}

test "each miss is followed by a new answer, until there are four, and a win by none" {
  expect listed(vreni_after(["4 4 4", "4 10 8--", "4 10 8", "5 5 5", "6 6 6", "7 7 7"])) == [
    "unmoved_call 1: 4 4 4",
    "answer 1: 4- 8 6--- 5 4 10--",
    "lit_call 2: 4 10 8--",
    "lit_call 3: 4 10 8",
    "answer 2: 10 5--- 4",
    "unmoved_call 4: 5 5 5",
    "answer 3: 4 8 10--- 5",
    "unmoved_call 5: 6 6 6",
    "answer 4: 4 6--- 12 8- 5",
    "unmoved_call 6: 7 7 7",
  ]
}

test "a call whose answer is awaited adds nothing" {
  expect listed(vreni_after([], is_awaited: true)) == []
  expect vreni_after(["4 4 4", "4 10 8"], is_awaited: true) == vreni_after(["4 4 4"])
}

test "the earliest reason is given, and a call comes before its answer" {
  (calls, liking, reason) = each(
    ("4 5 6", Taste.climb, "unmoved_call 1"),
    ("4 10 8", Taste.climb, "lit_call 1"),
    ("4 4 4, 4 5 6", Taste.climb, "answer 1"),
    ("4 10 8--, 4 10 8", Taste.long_last, "lit_call 2"),
    ("4 10 8--, 4 10 8--, 4 4 4", Taste.long_last, ""),
    ("4 10 8--, 4 4 4, 4 4 4", Taste.long_last, "answer 2"),
    ("4 4 4, 4 10 8, 4 4 4, 5 5 5, 6 6 6", Taste.wide_leap, ""),
  )
  tonight = Evening(1)
  var so_far = Sitting {}
  for call in calls.split(',') {
    so_far.add_call(phrase(call), Map.of([liking], it => (Alp.vreni, it)))
  }

  card = Card(tonight, tonight.herders[0], so_far, is_awaited: false)
  expect (card.reason_against(liking).map(it => "{it.kind.name} {it.number}") else "") == reason

  // Neither the other tastes nor the other herders have been put to the test.
  expect Taste.all.all(other => other == liking or card.reason_against(other) is none)
  expect Card(tonight, tonight.herders[1], so_far, is_awaited: false).reason_against(liking) is none
}
