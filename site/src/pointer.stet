// Playing by mouse or finger. A press on the rungs puts a note there, and a drag retunes or
// stretches it.
import ./aim
import ./horn { Harmonic }
import ./shaping

const rungs = horn.highest - horn.lowest + 1

// Where the rungs are in the window.
data Roll { left: F64, top: F64, width: F64, height: F64 }

// A drag is measured against the rungs where they were when it began, so that only the pointer's
// own movement counts. Sideways, it goes from the beat where it began, and the note's length then.
data Drag { roll: Roll, from_beat: F64, beats: Int, has_stretched: Bool = false }

var drag: Drag? = none

fn Roll.under(event: PointerEvent) -> Roll {
  (left, top) = (event.client_x - event.x, event.client_y - event.y)
  Roll { left, top, width: event.width, height: event.height }
}

fn Roll.beat_at(self, event: PointerEvent) -> F64 {
  (event.client_x - @left) / @width * F64(horn.breath_beats)
}

fn Roll.harmonic_at(self, event: PointerEvent) -> Harmonic {
  rungs_down = (event.client_y - @top) / @height * F64(rungs)
  horn.highest - rungs_down.floor().to_int_clamped(0, rungs - 1)
}

// A press above or below a note moves it there, and one beyond the last note adds another.
pub fn press(event: PointerEvent) {
  if not aim.is_on_ladder(event) { return }
  roll = Roll.under(event)
  beat = roll.beat_at(event).floor().to_int_clamped(0, horn.breath_beats - 1)
  match shaping.call.index_at(beat) {
    some(index) => shaping.grab(index, roll.harmonic_at(event), :pointer(event.id))
    none => shaping.blow(roll.harmonic_at(event), :pointer(event.id))
  }

  note = shaping.call.chosen() else return
  @drag = Drag { roll, from_beat: roll.beat_at(event), beats: note.beats }
}

pub fn slide(event: PointerEvent) {
  if shaping.grip != :pointer(event.id) { return }
  held = @drag else return
  shaping.retune(held.roll.harmonic_at(event))
  beats_across = held.roll.beat_at(event) - held.from_beat
  stretch = beats_across.round().to_int_clamped(-horn.longest_note, horn.longest_note)
  if stretch == 0 and not held.has_stretched { return }
  shaping.resize(held.beats + stretch)
  @drag = Drag { ..held, has_stretched: true }
}
