// What's heard, and when. A tone can name only a harmonic, so the page has no way to ask for any
// other pitch.
import ./evening { Alp }
import ./exchange { Exchange, beat_ms }
import ./horn { Harmonic, Note }
import ./score_meaning { has_all_of, has_chord, has_phrase, is_note, is_part_of }

// Times are in milliseconds. A tone that's from no alp is the player's own.
pub data Tone { harmonic: Harmonic, starts_at: Int, length: Int, from: Alp? = none }

pub fn of_notes(notes: [Note], from: Alp? = none, starts_at: Int = 0) -> List<Tone> {
  claim result.map(tone => tone.harmonic) == notes.map(note => note.harmonic)
  claim every i in 0..notes.size { is_note(result[i], notes, i, from, starts_at) }

  List.filled_by(notes.size, i => Tone {
    harmonic: notes[i].harmonic,
    starts_at: starts_at + horn.total_beats(notes[..i]) * beat_ms,
    length: notes[i].beats * beat_ms,
    from,
  })
}

pub fn of_exchange(crossing: Exchange) -> List<Tone> {
  claim has_all_of(result, crossing)
  claim if crossing.tonight.is_won_by(crossing.call) { has_chord(result, crossing) }
  claim every tone in result { is_part_of(tone, crossing) }

  // Nothing is played twice, and a chord has a note for each horn.
  spec chord_size = if crossing.tonight.is_won_by(crossing.call) {
    crossing.replies.size + 1
  } else {
    0
  }

  claim result.size
    == crossing.call.size + crossing.replies.sum(reply => reply.answer.size) + chord_size

  // No herder is heard before sound could have gone there and back.
  claim every tone in result {
    if tone.from is some(alp) {
      tone.starts_at >= horn.total_beats(crossing.call) * beat_ms + 2 * (alp.meters * 1000 / 343)
    }
  }

  var tones = of_notes(crossing.call)
  for place, reply in crossing.replies {
    invariant has_phrase(tones, crossing.call, none, 0)
    invariant every earlier in crossing.replies[..place] {
      has_phrase(tones, earlier.answer, earlier.alp, earlier.answered_at)
    }

    tones += of_notes(reply.answer, from: reply.alp, starts_at: reply.answered_at)
  }

  if crossing.tonight.is_won_by(crossing.call) { tones += closing_chord(crossing) }
  tones
}

// The player's horn holds the root, and each herder joins in on finishing their answer.
fn closing_chord(crossing: Exchange) -> List<Tone> {
  end = crossing.ends_at()
  root = held(horn.lowest, none, crossing.replies[0].ends_at(), end)
  [root]
    + crossing.replies.map(reply => held(reply.alp.chord_note, reply.alp, reply.ends_at(), end))
}

fn held(harmonic: Harmonic, from: Alp?, starts_at: Int, end: Int) -> Tone {
  Tone { harmonic, starts_at, length: end - starts_at, from }
}
