import ./notation { phrase }

fn on_evening_17(calls: [Str]) -> Best? { among(calls.map(call => phrase(call)), Evening(17)) }

test "a call that lights no peak is still a best, and no call is none" {
  expect on_evening_17([]) is none
  expect on_evening_17(["7 7 8-"]) == Best { call: 1, peaks: 0, herders: 5 }
}

test "peaks from different calls aren't added, and the earliest of equals holds the best" {
  expect on_evening_17(["7 7 8-", "4 10 8", "12 11 10-"]) == Best { call: 2, peaks: 2, herders: 5 }
}

test "a better call takes the best over, and a worse one leaves it" {
  expect on_evening_17(["4 10 8", "12 4 8", "7 7 7"]) == Best { call: 2, peaks: 4, herders: 5 }
}

test "an evening that's won has no best, whatever is sent afterward" {
  expect on_evening_17(["12 4 8", "12 6 5 4"]) is none
  expect on_evening_17(["12 6 5 4", "12 4 8"]) is none
}
