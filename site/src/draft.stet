// The call that the player is shaping. However it's edited, it stays within one breath.
import json { Json }
import ./horn { Harmonic, Note, Phrase, breath_beats, total_beats }

pub type Draft { pub readonly notes: List<Note>, pub readonly cursor: Int }
  claim total_beats(@notes) <= breath_beats
  // The cursor is on the note that edits apply to.
  claim @notes.is_empty() or 0 <= @cursor < @notes.size

pub Draft is Json

pub fn Draft.new() -> Draft { Draft { notes: [], cursor: 0 } }

pub fn Draft.from_phrase(phrase: Phrase) -> Draft {
  claim result.notes == phrase

  Draft { notes: phrase, cursor: phrase.size - 1 }
}

// This is none until there are enough notes to call with.
pub fn Draft.phrase(self) -> Phrase? {
  claim (result is none) == (@notes.size < 3)
  claim if result is some(call) { call == @notes }

  Phrase.of(@notes)
}

pub fn Draft.breath_left(self) -> Int { breath_beats - total_beats(@notes) }

pub fn Draft.chosen(self) -> Note? { @notes.get(@cursor) }

// Adds a note of one beat, and returns false if there's no breath for it.
pub fn Draft.add(edit self, harmonic: Harmonic) -> Bool {
  claim result == (total_beats(old @notes) < breath_beats)
  claim @notes == if result { old @notes + [Note { harmonic }] } else { old @notes }
  claim @cursor == if result { @notes.size - 1 } else { old @cursor }

  if @breath_left() == 0 { return false }
  @notes.push(Note { harmonic })
  @cursor = @notes.size - 1
  true
}

pub fn Draft.choose(edit self, index: Int) {
  claim @notes == old @notes
  claim @cursor == if @notes.get(index) is none { old @cursor } else { index }

  if 0 <= index < @notes.size { @cursor = index }
}

pub fn Draft.retune(edit self, harmonic: Harmonic) {
  claim if old @chosen() is some(before) { @chosen() == Note { harmonic, beats: before.beats } }
  claim differs_only_at_cursor(self, old self)

  if not @notes.is_empty() { @notes[@cursor].harmonic = harmonic }
}

// Gets as near to this length as the horn and the breath allow.
pub fn Draft.resize(edit self, beats: Int) {
  // Any length that fits is granted, so every playable phrase can be shaped.
  claim if old @chosen() is some(before)
      and 1 <= beats <= 4
      and total_beats(old @notes) - before.beats + beats <= 12 {
    @chosen()?.beats == beats
  }

  claim @chosen()?.harmonic == old @chosen()?.harmonic
  claim differs_only_at_cursor(self, old self)

  note = @chosen() else return
  @notes[@cursor].beats = beats.clamp(1, min(horn.longest_note, note.beats + @breath_left()))
}

spec fn differs_only_at_cursor(now: Draft, was: Draft) -> Bool {
  now.cursor == was.cursor
    and now.notes.size == was.notes.size
    and every i in 0..now.notes.size { i == now.cursor or now.notes[i] == was.notes[i] }
}

pub fn Draft.remove(edit self) {
  spec was = old self
  claim if not was.notes.is_empty() {
    @notes == was.notes[..was.cursor] + was.notes[was.cursor + 1..]
  }

  if @notes.is_empty() { return }
  _ = @notes.remove(@cursor)
  @cursor = max(@cursor - 1, 0)
}

// The index of the note that's sounding on this beat, counting both from 0.
pub fn Draft.index_at(self, beat: Int) -> Int? {
  for index in 0..@notes.size {
    if beat < total_beats(@notes[..=index]) { return index }
  }

  none
}
