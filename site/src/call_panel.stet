// Where the player shapes a call and sends it.
import icons { Icon }
import ./aim
import ./draft { Draft }
import ./game
import ./horn
import ./ladder { Ladder }
import ./shaping

pub view CallPanel() {
  is_empty = shaping.call.notes.is_empty()

  <section class="panel">
    <header class="steady">
      <h2>"Your call"</h2>
      <p class="breath" role="status">{advice(shaping.call)}</p>
    </header>
    <Ladder/>
    <div class="row">
      <button
        class="ghost"
        aria-label="Remove note"
        disabled={is_empty}
        on.click={shaping.remove_note()}
      >
        <Icon name={icons.delete}/><span class="wide-only">"Remove note"</span>
      </button>
      <button
        class="ghost"
        disabled={is_empty and game.studied is none}
        on.click={game.clear_ladder()}
      >
        "Clear"
      </button>
      <SendButton/>
    </div>
  </section>
}

// Pressing the button disables it, so it hands the focus to the ladder.
view SendButton() {
  <p id="wait" role="status">
    if game.is_waiting { "Answers are coming. Wait, or skip ahead." }
  </p>
  <button
    class="primary end"
    aria-describedby="wait"
    disabled={game.is_waiting or shaping.call.phrase() is none}
    on.click={
      game.send()
      aim.focus_ladder_in_place()
    }
  >
    <Icon name={icons.mountain}/>"Call across the valley"
  </button>
}

fn advice(call: Draft) -> Text {
  missing = horn.fewest_notes - call.notes.size
  if call.notes.is_empty() {
    return "{missing} notes or more, in one breath of {horn.breath_beats} beats"
  }

  if missing > 0 {
    return "Add {missing.with_noun("more note", "more notes")} to make a call"
  }

  if call.breath_left() == 0 { return "Out of breath, with no room for more" }
  "{call.breath_left().with_noun("beat", "beats")} of breath left"
}
