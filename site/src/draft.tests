import random
import ./composer { compose }
import ./notation { notes, phrase }

test "any phrase can be shaped by adding notes and lengthening them" (seed: Int) {
  var rng = random.new(seed)
  wanted = compose(edit rng)
  var draft = Draft()
  for note in wanted {
    expect draft.add(note.harmonic)
    draft.resize(note.beats)
  }

  expect draft.phrase() == wanted
}

test "a note grows only as far as the breath lasts" {
  var draft = Draft.from_phrase(phrase("4--- 5--- 6- 7"))
  draft.resize(4)
  expect not draft.add(8)
  expect draft.notes == notes("4--- 5--- 6- 7-")
}

test "edits apply to the chosen note" {
  var draft = Draft.from_phrase(phrase("4 5 6"))
  draft.choose(1)
  draft.choose(3)
  draft.retune(9)
  draft.resize(9)
  expect draft.notes == notes("4 9--- 6")
  draft.remove()
  expect draft.notes == notes("4 6") and draft.cursor == 0 and draft.phrase() is none
}

test "an empty draft ignores edits" {
  var draft = Draft()
  draft.retune(9)
  draft.resize(2)
  draft.remove()
  expect draft == Draft()
}

test "a beat belongs to the note that's sounding then" {
  draft = Draft.from_phrase(phrase("4 5- 6"))
  expect List.filled_by(5, beat => draft.index_at(beat)) == [0, 1, 1, 2, none]
}
