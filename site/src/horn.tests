import ./notation { notes }

expect hertz(4) == 176 and hertz(10) == 440 and hertz(11) == 484
expect Harmonic.of(3) is none and Harmonic.of(13) is none
expect spell(notes("4 8 6--")) == "4, 8, 6 for 3 beats"

test "a phrase has three notes or more, and fits in one breath" {
  expect Phrase.of(notes("4 5")) is none
  expect Phrase.of(notes("4 5 6")) is not none
  expect Phrase.of(notes("4--- 5--- 6---")) is not none
  expect Phrase.of(notes("4--- 5--- 6--- 7")) is none
}
