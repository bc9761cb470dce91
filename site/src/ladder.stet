// The ladder of harmonics that a call is shaped on. It has a rung for each note of the horn, and a
// column for each beat of a breath.
import browser
import ./aim
import ./exchange
import ./game
import ./horn { Harmonic, Note }
import ./keyboard
import ./pointer
import ./shaping

fn row_of(note: Note) -> Int { horn.highest - note.harmonic + 1 }

pub view Ladder() {
  <div
    id="ladder"
    role="group"
    aria-label="The ladder of harmonics"
    tabindex="0"
    on.mount={aim.shield(element)}
    on.pointerup={shaping.release(:pointer(event.id))}
    on.pointercancel={shaping.release(:pointer(event.id))}
    on.keydown={keyboard.run_command(event)}
    on.contextmenu.prevent={}
  >
    <div class="pads">
      for harmonic in reverse horn.lowest..=horn.highest { <Pad harmonic={harmonic}/> }
    </div>
    <ol
      class="roll"
      aria-label="Your notes"
      on.mount={aim.keep_taps(element)}
      on.pointerdown={pointer.press(event)}
      on.pointermove={pointer.slide(event)}
    >
      for index, note in shaping.call.notes key index {
        start = horn.total_beats(shaping.call.notes[..index])
        <Bar note={note} start={start} is_chosen={index == shaping.call.cursor}/>
      }
    </ol>
    if game.is_blowing and game.so_far.calls.last() == shaping.call.phrase() { <Playhead/> }
    if game.studied is some(answer) {
      <Tracing answer={answer}/>
    } else if shaping.call.notes.is_empty() {
      <p class="invitation">
        <strong>"Press a rung to blow a note."</strong>"Hold it to make it longer."
      </p>
    }
  </div>
}

// The empty move handler keeps the pointer, so that a note ends even if it's let go elsewhere.
view Pad(harmonic: Harmonic) {
  <button
    class="plain pad"
    class.held={shaping.grip is not none and shaping.call.chosen()?.harmonic == harmonic}
    aria-label="Blow harmonic {harmonic}"
    on.pointerdown={if aim.is_on_ladder(event) { shaping.blow(harmonic, :pointer(event.id)) }}
    on.pointermove={}
    on.click={
      if aim.is_from_keys(event) {
        shaping.blow(harmonic, held_by: none)
      } else {
        aim.focus_ladder_in_place()
      }
    }
  >
    <b>{harmonic}</b>
    <span class="letter">{keyboard.letter_for(harmonic)}</span>
  </button>
}

view Tracing(answer: game.Study) {
  <div class="overlay tracing alp-{answer.from.name}">
    for index, note in answer.phrase key index {
      <div
        class="traced"
        style.grid-row={row_of(note)}
        style.grid-column="{horn.total_beats(answer.phrase[..index]) + 1} / span {note.beats}"
      >
        {note.harmonic}
      </div>
    }
  </div>
}

view Playhead() {
  percent = 100.0 * F64(game.now) / F64(horn.breath_beats * exchange.beat_ms)

  <div class="overlay"><div class="playhead" style.width="{percent}%"></div></div>
}

view Bar(note: Note, start: Int, is_chosen: Bool) {
  <li
    class="bar"
    aria-label={note.spell()}
    aria-current={is_chosen}
    style.grid-row={row_of(note)}
    style.grid-column="{start + 1} / span {note.beats}"
  >
    {note.harmonic}
  </li>
}
