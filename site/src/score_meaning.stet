// What should be heard of a call and its answers, written for the prover. The code is in
// score.stet.
import ./evening { Alp }
import ./exchange { Exchange, beat_ms }
import ./horn { Note }
import ./score { Tone }

// Whether the tone is note `i` of a phrase that one horn begins at `start`.
pub spec fn is_note(tone: Tone, notes: [Note], i: Int, from: Alp?, start: Int) -> Bool {
  require 0 <= i < notes.size

  tone.from == from
    and tone.harmonic == notes[i].harmonic
    and tone.starts_at == start + horn.total_beats(notes[..i]) * beat_ms
    and tone.length == notes[i].beats * beat_ms
}

// The player's call is heard whole, and so is each herder's own answer, when it's due.
pub spec fn has_all_of(tones: [Tone], crossing: Exchange) -> Bool {
  has_phrase(tones, crossing.call, none, 0) and every reply in crossing.replies {
    has_phrase(tones, reply.answer, reply.alp, reply.answered_at)
  }
}

// The player holds the root, and each herder a higher note of the chord than the one before.
pub spec fn has_chord(tones: [Tone], crossing: Exchange) -> Bool {
  end = crossing.ends_at()
  is_held(tones, 4, none, end) and every reply in crossing.replies {
    is_held(tones, [5, 6, 8, 10, 12][Int(reply.alp)], reply.alp, end)
  }
}

spec fn is_held(tones: [Tone], harmonic: Int, from: Alp?, end: Int) -> Bool {
  any tone in tones {
    tone.from == from
      and tone.harmonic == harmonic
      and tone.length >= 4000
      and tone.starts_at + tone.length == end
  }
}

// Nothing else is heard, apart from the chord after a winning call.
pub spec fn is_part_of(tone: Tone, crossing: Exchange) -> Bool {
  is_in_phrase(tone, crossing.call, none, 0)
    or (any reply in crossing.replies {
      is_in_phrase(tone, reply.answer, reply.alp, reply.answered_at)
    })
    or (crossing.tonight.is_won_by(crossing.call) and is_in_chord(tone, crossing))
}

pub spec fn has_phrase(tones: [Tone], notes: [Note], from: Alp?, start: Int) -> Bool {
  every i in 0..notes.size {
    any tone in tones { is_note(tone, notes, i, from, start) }
  }
}

spec fn is_in_phrase(tone: Tone, notes: [Note], from: Alp?, start: Int) -> Bool {
  any i in 0..notes.size { is_note(tone, notes, i, from, start) }
}

// These harmonics make a major chord. Nobody joins it while they're still answering.
spec fn is_in_chord(tone: Tone, crossing: Exchange) -> Bool {
  tone.harmonic is 4 | 5 | 6 | 8 | 10 | 12 and any reply in crossing.replies {
    (tone.from is none or tone.from == reply.alp)
      and tone.starts_at == reply.answered_at + horn.total_beats(reply.answer) * beat_ms
  }
}
