// What's heard, and when. A tone can name only a harmonic, so the page has no way to ask for any
// other pitch.
import ./evening { Alp }
import ./exchange { Exchange, beat_ms }
import ./horn { Harmonic, Note }

// Times are in milliseconds. A tone that's from no alp is the player's own.
pub data Tone { harmonic: Harmonic, starts_at: Int, length: Int, from: Alp? = none }

pub fn of_notes(notes: [Note], from: Alp? = none, starts_at: Int = 0) -> List<Tone> {
  claim result.map(tone => tone.harmonic) == notes.map(note => note.harmonic)

  List.filled_by(notes.size, i => Tone {
    harmonic: notes[i].harmonic,
    starts_at: starts_at + horn.total_beats(notes[..i]) * beat_ms,
    length: notes[i].beats * beat_ms,
    from,
  })
}

pub fn of_exchange(crossing: Exchange) -> List<Tone> {
  var tones = of_notes(crossing.call)
  for reply in crossing.replies {
    tones += of_notes(reply.answer, from: reply.alp, starts_at: reply.answered_at)
  }

  tones
}
