// Playing by keys. The home row is the horn, and the other commands work while the ladder has the
// focus, so that they don't take the arrows and Enter from the rest of the page.
import widgets/shortcuts { Command }
import ./aim
import ./game
import ./horn { Harmonic }
import ./shaping

// These are places on the keyboard, so they stay in a row whatever its layout.
const home_row = ["A", "S", "D", "F", "G", "H", "J", "K", "L"]

pub type Order = send | skip | earlier | later | higher | lower | longer | shorter | remove | clear

pub const commands: List<Command<Order>> = [
  Command { id: :send, label: "Send the call", keys: "enter" },
  Command { id: :skip, label: "Skip ahead", keys: "escape" },
  Command { id: :earlier, label: "Choose the note before", keys: "left" },
  Command { id: :later, label: "Choose the note after", keys: "right" },
  Command { id: :higher, label: "Raise it", keys: "up" },
  Command { id: :lower, label: "Lower it", keys: "down" },
  Command { id: :longer, label: "Lengthen it", keys: "shift+right" },
  Command { id: :shorter, label: "Shorten it", keys: "shift+left" },
  Command { id: :remove, label: "Remove it", keys: "backspace" },
  Command { id: :clear, label: "Clear the ladder", keys: "shift+backspace" },
]

var listener = shortcuts.Listener()

pub fn letter_for(harmonic: Harmonic) -> Text { home_row[harmonic - horn.lowest] }

pub fn blow_by_key(event: KeyEvent) {
  if event.repeat or event.ctrl or event.meta or event.alt { return }
  rung = home_row.find_where(letter => event.code == "Key{letter}") else return
  event.prevent_default()
  shaping.blow(horn.lowest + rung, :key(event.code))
  aim.focus_ladder_in_view()
}

pub fn run_command(event: KeyEvent) {
  // Enter on one of the ladder's pads belongs to that pad, and one that's held down mustn't go on
  // spending calls.
  if event.key == "Enter" and (event.repeat or not event.target_is_self) { return }
  if @listener.press(event, commands) is some(order) { obey(order) }
}

fn obey(order: Order) {
  match order {
    :send => game.send()
    :skip => game.settle()
    :earlier => shaping.choose(shaping.call.cursor - 1)
    :later => shaping.choose(shaping.call.cursor + 1)
    :higher => raise(1)
    :lower => raise(-1)
    :longer => lengthen(1)
    :shorter => lengthen(-1)
    :remove => shaping.remove_note()
    :clear => game.clear_ladder()
  }
}

fn raise(rungs: Int) {
  note = shaping.call.chosen() else return
  shaping.retune((note.harmonic + rungs).clamp(horn.lowest, horn.highest))
}

fn lengthen(beats: Int) {
  note = shaping.call.chosen() else return
  shaping.resize(note.beats + beats)
}
