// What the horn can play. It has no valves or holes, so its only notes are the whole multiples of
// the pitch of its tube.

// A tube of nearly four meters sounds a low F, whose tenth harmonic is the A of a tuning fork.
pub const fundamental_hertz = 44

pub const lowest = 4
pub const highest = 12
pub const longest_note = 4
pub const breath_beats = 12
pub const fewest_notes = 3

pub type Harmonic = Int where lowest <= it <= highest
pub type Beats = Int where 1 <= it <= longest_note

pub data Note { harmonic: Harmonic, beats: Beats = 1 }

// A call that can be played: a few notes, all in one breath.
pub type Phrase = List<Note> where it.size >= fewest_notes and total_beats(it) <= breath_beats

pub fn total_beats(notes: [Note]) -> Int { notes.sum(note => note.beats) }

pub fn hertz(harmonic: Harmonic) -> Int {
  claim result % fundamental_hertz == 0 and result / fundamental_hertz == harmonic

  harmonic * fundamental_hertz
}

// Spells notes out for someone who can't see their drawing, as in "4, 8, 6 for 3 beats".
pub fn spell(notes: [Note]) -> Text { notes.map(note => note.spell()).join(", ") }

pub fn Note.spell(self) -> Text {
  if @beats == 1 { "{@harmonic}" } else { "{@harmonic} for {@beats} beats" }
}
