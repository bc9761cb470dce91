import ./evening { Evening }
import ./notation { phrase }

fn sounding_at(call: Str, now: Int) -> List<Harmonic> {
  tones = of_exchange(Exchange(Evening(1), phrase(call), earlier_misses: 0))
  tones
    .filter(tone => tone.starts_at <= now < tone.starts_at + tone.length)
    .map(tone => tone.harmonic)
}

test "only a winning call ends in a major chord" {
  expect sounding_at("4 10 8--", 14_000) == [4, 5, 6, 8]
  expect sounding_at("4 10 8-", 14_000) == []
}

test "all six horns hold the chord, until the exchange ends" {
  // Odile's answer ends at 1,080 + 13,118 + 1,080 ms, and the chord goes on for four seconds.
  crossing = Exchange(Evening(3), phrase("4 11 5"), earlier_misses: 0)
  chord = of_exchange(crossing).filter(tone => tone.starts_at + tone.length == 19_278)
  expect chord.map(tone => tone.harmonic) == [4, 5, 6, 8, 10, 12]
  expect chord.map(tone => tone.from) == [none, :vreni, :ueli, :ladina, :sepp, :odile]
  expect crossing.ends_at() == 19_278
}
