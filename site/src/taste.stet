// What a herder can listen for, and whether a phrase has it.
import ./horn { Note, Phrase }
import ./taste_meaning { means }

// A hint gives the feature away before it gives the taste.
pub table Feature | title: Str | clue: Str {
  shape           | "Shape"    | "the shape of the whole call"
  motion          | "Motion"   | "how far each note is from the next"
  ending          | "Ending"   | "how a call ends"
  opening         | "Opening"  | "how a call begins"
  rhythm          | "Rhythm"   | "the rhythm"
  range           | "Range"    | "how much of the horn a call spans"
  length          | "Count"    | "how many notes there are"
  color           | "Color"    | "which harmonics are used"
}

// The subtler tastes are kept back until the evening in the last column.
pub table Taste | feature: Feature | wish: Str                                      | first_evening: Int {
  arch          | :shape           | "an arch: only up, and then only down"         | 1
  bowl          | :shape           | "a bowl: only down, and then only up"          | 2
  climb         | :shape           | "every note higher than the one before"        | 2
  descent       | :shape           | "every note lower than the one before"         | 2
  zigzag        | :shape           | "a zigzag of 4 notes or more, turning at each" | 4
  wide_leap     | :motion          | "a leap of 5 rungs or more"                    | 1
  small_steps   | :motion          | "no step of more than 1 rung"                  | 2
  repeat        | :motion          | "the same harmonic twice in a row"             | 3
  long_last     | :ending          | "a last note of 3 beats or more"               | 1
  low_last      | :ending          | "an ending on 4 or 5"                          | 2
  high_last     | :ending          | "an ending on 11 or 12"                        | 2
  homecoming    | :ending          | "an ending on the harmonic it began with"      | 4
  long_first    | :opening         | "a first note of 3 beats or more"              | 2
  low_first     | :opening         | "a start on 4 or 5"                            | 2
  high_first    | :opening         | "a start on 11 or 12"                          | 2
  steady        | :rhythm          | "every note the same length"                   | 2
  quick_run     | :rhythm          | "three 1-beat notes in a row"                  | 3
  wide_range    | :range           | "both ends of the horn, 4 and 12"              | 4
  narrow_range  | :range           | "at most 3 rungs from lowest to highest"       | 3
  few_notes     | :length          | "just 3 notes"                                 | 2
  many_notes    | :length          | "7 notes or more"                              | 3
  alphorn_fa    | :color           | "the 11th harmonic, the alphorn’s own “fa”"    | 5
  all_even      | :color           | "only even-numbered harmonics"                 | 5
}

pub fn Taste.is_met_by(self, phrase: Phrase) -> Bool {
  claim result == means(self, phrase)

  first = phrase[0]
  last = phrase[phrase.size - 1]
  moves = moves_of(phrase)
  match self {
    :arch => turns_once(moves, direction: 1)
    :bowl => turns_once(moves, direction: -1)
    :climb => moves.all(move => move > 0)
    :descent => moves.all(move => move < 0)
    :zigzag => moves.size >= 3 and always_turns(moves)
    :wide_leap => moves.any(move => move.abs() >= 5)
    :small_steps => moves.all(move => move.abs() <= 1)
    :repeat => moves.has(0)
    :long_last => last.beats >= 3
    :low_last => last.harmonic <= 5
    :high_last => last.harmonic >= 11
    :homecoming => last.harmonic == first.harmonic
    :long_first => first.beats >= 3
    :low_first => first.harmonic <= 5
    :high_first => first.harmonic >= 11
    :steady => phrase.all(note => note.beats == first.beats)
    :quick_run => has_quick_run(phrase)
    :wide_range => spans_at_least(phrase, horn.highest - horn.lowest)
    :narrow_range => not spans_at_least(phrase, 4)
    :few_notes => phrase.size == 3
    :many_notes => phrase.size >= 7
    :alphorn_fa => phrase.any(note => note.harmonic == 11)
    :all_even => phrase.all(note => note.harmonic % 2 == 0)
  }
}

// How many rungs a call goes up from one note to the next. Down is negative.
type Move = Int where horn.lowest - horn.highest <= it <= horn.highest - horn.lowest

fn moves_of(phrase: Phrase) -> List<Move> {
  List.filled_by(phrase.size - 1, i => phrase[i + 1].harmonic - phrase[i].harmonic)
}

// Whether the moves all go in the direction for a while, and then all come back.
fn turns_once(moves: [Move], direction: Move) -> Bool {
  turn = moves.find_where(move => move * direction <= 0) else return false
  turn > 0 and moves[turn..].all(move => move * direction < 0)
}

fn always_turns(moves: [Move]) -> Bool {
  for i in 1..moves.size {
    if moves[i - 1] * moves[i] >= 0 { return false }
  }

  true
}

fn has_quick_run(notes: [Note]) -> Bool {
  for i in 2..notes.size {
    if notes[i - 2].beats + notes[i - 1].beats + notes[i].beats == 3 { return true }
  }

  false
}

fn spans_at_least(notes: [Note], rungs: Int) -> Bool {
  notes.any(high => notes.any(low => high.harmonic - low.harmonic >= rungs))
}
