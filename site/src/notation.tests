// A short way for tests to write notes. In "4 8 6--", each dash holds a note for another beat.
import ./horn { Beats, Harmonic, Note, Phrase }

pub fn notes(text: Str) -> List<Note> {
  text.words().list().map(word => {
    number = word.replace("-", "").to_int() else panic("{word} isn't a note")
    Note {
      harmonic: Harmonic.of(number) else panic("{word} isn't on the horn"),
      beats: Beats.of(1 + word.bytes.count(byte => byte == '-')) else panic("{word} is too long"),
    }
  })
}

pub fn phrase(text: Str) -> Phrase { Phrase.of(notes(text)) else panic("{text} can't be played") }

pub fn written(call: [Note]) -> Text {
  call.map(note => "{note.harmonic}{"-".repeat(note.beats - 1)}").join(" ")
}
