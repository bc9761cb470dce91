import ./evening { Evening }
import ./notation { phrase }

fn sounding_at(call: Str, now: Int) -> List<Harmonic> {
  tones = of_exchange(Exchange(Evening(1), phrase(call), earlier_misses: 0))
  tones
    .filter(tone => tone.starts_at <= now < tone.starts_at + tone.length)
    .map(tone => tone.harmonic)
}

test "only a winning call ends in a major chord" {
  expect sounding_at("4 10 8--", 14_000) == [4, 5, 6, 8]
  expect sounding_at("4 10 8-", 14_000) == []
}
