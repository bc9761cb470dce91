import ./notation { phrase, written }

fn listed(card: Card) -> List<Text> {
  card.evidence.map(piece => "{piece.kind.name} {piece.number}: {written(piece.phrase)}")
}

// On the first evening, Vreni wants a wide leap.
fn vreni_after(calls: [Str], is_awaited: Bool = false) -> Card {
  tonight = Evening(1)
  Card(tonight, tonight.herders[0], Sitting { calls: calls.map(call => phrase(call)) }, is_awaited)
}

test "each miss is followed by a new answer, until there are four, and a win by none" {
  expect listed(vreni_after(["4 4 4", "4 10 8--", "4 10 8", "5 5 5", "6 6 6", "7 7 7"])) == [
    "unmoved_call 1: 4 4 4",
    "answer 1: 4- 8 6--- 5 4 10--",
    "lit_call 2: 4 10 8--",
    "lit_call 3: 4 10 8",
    "answer 2: 10 5--- 4",
    "unmoved_call 4: 5 5 5",
    "answer 3: 4 8 10--- 5",
    "unmoved_call 5: 6 6 6",
    "answer 4: 4 6--- 12 8- 5",
    "unmoved_call 6: 7 7 7",
  ]
}

test "a call whose answer is awaited adds nothing" {
  expect listed(vreni_after([], is_awaited: true)) == []
  expect vreni_after(["4 4 4", "4 10 8"], is_awaited: true) == vreni_after(["4 4 4"])
}
