// A small drawing of a phrase, laid out as it would be on the ladder.
import ./horn { Note }

const beat_width = 10
const rung_height = 5

const beat_lines =
  List.filled_by(horn.breath_beats + 1, beat => "M{beat * beat_width} 9v48").join("")

// Only the notes that begin before `until_beat` are drawn, so that an answer can appear as it's
// heard.
pub view Sketch(notes: [Note], until_beat: Int = horn.breath_beats) {
  <svg class="sketch" viewBox="-3 0 126 59" aria-hidden="true">
    <path d="M0 {y_of(12)}h120M0 {y_of(8)}h120M0 {y_of(4)}h120" class="rungs"/>
    <path d={beat_lines} class="beats"/>
    for index, note in notes key index {
      start = horn.total_beats(notes[..index])
      if start >= until_beat { continue }
      (x, y, width) = (start * beat_width, y_of(note.harmonic), note.beats * beat_width)
      if index > 0 {
        <path d="M{x - 2} {y_of(notes[index - 1].harmonic)}L{x + 2} {y}" class="slur"/>
      }
      <rect x={x + 1} y={y - 2} width={width - 2} height="4" rx="2"/>
      if note.beats > 1 { <path d={notches(x, y, note.beats)} class="notches"/> }
      <text x={x + width / 2} y={if is_crowded(notes, index) { y + 11 } else { y - 4 }}>
        {note.harmonic}
      </text>
    }
  </svg>
}

// A long note is cut at each beat, so that its beats can be counted.
fn notches(x: Int, y: Int, beats: Int) -> Text {
  List.filled_by(beats - 1, beat => "M{x + (beat + 1) * beat_width} {y - 2}v4").join("")
}

// Two-digit numbers over a run of short notes would touch, so every other one goes underneath.
fn is_crowded(notes: [Note], index: Int) -> Bool {
  note = notes[index]
  if index % 2 == 0 or note.beats > 1 or note.harmonic < 10 { return false }
  [index - 1, index + 1].any(
    i => notes.get(i) is some(neighbor) and (neighbor.harmonic - note.harmonic).abs() <= 1
  )
}

fn y_of(harmonic: Int) -> Int { 13 + (horn.highest - harmonic) * rung_height }
