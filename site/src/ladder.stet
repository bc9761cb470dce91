// The ladder of harmonics that a call is shaped on. It has a rung for each note of the horn, and a
// column for each beat of a breath.
import browser
import ./aim
import ./exchange
import ./game
import ./horn { Harmonic, Note }
import ./keyboard
import ./shaping

const rungs = horn.highest - horn.lowest + 1

// A press this many pixels from a pad or a rung still counts, which covers the gaps between them.
const slack = 4.0

// Where the rungs are in the window.
data Roll { left: F64, top: F64, width: F64, height: F64 }

// A drag is measured against the rungs where they were when it began, so that only the pointer's
// own movement counts. Sideways, it goes from the beat where it began, and the note's length then.
data Drag { roll: Roll, from_beat: F64, beats: Int, has_stretched: Bool = false }

var drag: Drag? = none

fn row_of(note: Note) -> Int { horn.highest - note.harmonic + 1 }

fn Roll.under(event: PointerEvent) -> Roll {
  (left, top) = (event.client_x - event.x, event.client_y - event.y)
  Roll { left, top, width: event.width, height: event.height }
}

fn Roll.beat_at(self, event: PointerEvent) -> F64 {
  (event.client_x - @left) / @width * F64(horn.breath_beats)
}

fn Roll.harmonic_at(self, event: PointerEvent) -> Harmonic {
  rungs_down = (event.client_y - @top) / @height * F64(rungs)
  horn.highest - rungs_down.floor().to_int_clamped(0, rungs - 1)
}

fn is_meant(event: PointerEvent) -> Bool {
  event.button == 0 and not aim.is_near_miss(event, slack)
}

// A press above or below a note moves it there, and one beyond the last note adds another.
fn press(event: PointerEvent) {
  if not is_meant(event) { return }
  roll = Roll.under(event)
  beat = roll.beat_at(event).floor().to_int_clamped(0, horn.breath_beats - 1)
  match shaping.call.index_at(beat) {
    some(index) => shaping.grab(index, roll.harmonic_at(event), :pointer(event.id))
    none => shaping.blow(roll.harmonic_at(event), :pointer(event.id))
  }

  note = shaping.call.chosen() else return
  @drag = Drag { roll, from_beat: roll.beat_at(event), beats: note.beats }
}

fn slide(event: PointerEvent) {
  if shaping.grip != :pointer(event.id) { return }
  held = @drag else return
  shaping.retune(held.roll.harmonic_at(event))
  beats_across = held.roll.beat_at(event) - held.from_beat
  stretch = beats_across.round().to_int_clamped(-horn.longest_note, horn.longest_note)
  if stretch == 0 and not held.has_stretched { return }
  shaping.resize(held.beats + stretch)
  @drag = Drag { ..held, has_stretched: true }
}

// Window.focus would scroll the whole ladder into view, and put another rung under the pointer.
pub fn take_focus() { document.element("div#ladder").focus(prevent_scroll: true) }

// The empty handler keeps a browser from handing a tap on the first beat to the pad beside it.
pub view Ladder() {
  <div
    id="ladder"
    role="group"
    aria-label="The ladder of harmonics"
    tabindex="0"
    on.mount={aim.shield(element)}
    on.pointerup={shaping.release(:pointer(event.id))}
    on.pointercancel={shaping.release(:pointer(event.id))}
    on.keydown={keyboard.run_command(event)}
    on.contextmenu.prevent={}
  >
    <div class="pads">
      for harmonic in reverse horn.lowest..=horn.highest { <Pad harmonic={harmonic}/> }
    </div>
    <ol
      class="roll"
      aria-label="Your notes"
      on.pointerdown={press(event)}
      on.pointermove={slide(event)}
      on.mousedown={}
    >
      for index, note in shaping.call.notes key index {
        start = horn.total_beats(shaping.call.notes[..index])
        <Bar note={note} start={start} is_chosen={index == shaping.call.cursor}/>
      }
    </ol>
    if game.is_blowing and game.so_far.calls.last() == shaping.call.phrase() { <Playhead/> }
    if game.studied is some(answer) {
      <Tracing answer={answer}/>
    } else if shaping.call.notes.is_empty() {
      <p class="invitation">
        <strong>"Press a rung to blow a note."</strong>"Hold it to make it longer."
      </p>
    }
  </div>
}

// The empty move handler keeps the pointer, so that a note ends even if it's let go elsewhere. A
// click with no count comes from a keyboard or a screen reader.
view Pad(harmonic: Harmonic) {
  <button
    class="plain pad"
    class.held={shaping.grip is not none and shaping.call.chosen()?.harmonic == harmonic}
    aria-label="Blow harmonic {harmonic}"
    on.pointerdown={if is_meant(event) { shaping.blow(harmonic, :pointer(event.id)) }}
    on.pointermove={}
    on.click={
      if event.click_count == 0 { shaping.blow(harmonic, held_by: none) } else { take_focus() }
    }
  >
    <b>{harmonic}</b>
    <span class="letter">{keyboard.letter_for(harmonic)}</span>
  </button>
}

view Tracing(answer: game.Study) {
  <div class="overlay tracing alp-{answer.from.name}">
    for index, note in answer.phrase key index {
      <div
        class="traced"
        style.grid-row={row_of(note)}
        style.grid-column="{horn.total_beats(answer.phrase[..index]) + 1} / span {note.beats}"
      >
        {note.harmonic}
      </div>
    }
  </div>
}

view Playhead() {
  percent = 100.0 * F64(game.now) / F64(horn.breath_beats * exchange.beat_ms)

  <div class="overlay"><div class="playhead" style.width="{percent}%"></div></div>
}

view Bar(note: Note, start: Int, is_chosen: Bool) {
  <li
    class="bar"
    aria-label={note.spell()}
    aria-current={is_chosen}
    style.grid-row={row_of(note)}
    style.grid-column="{start + 1} / span {note.beats}"
  >
    {note.harmonic}
  </li>
}
