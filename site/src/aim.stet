// Tells the presses that a player aimed at a control from those that only reached it. A press
// can go astray in three ways:
// - A browser hands a finger's press to the nearest control, even if it came down beside it.
// - The second half of a double press lands on whatever the first half has left there.
// - The ladder scrolls, which puts another rung under the pointer.
import browser

// A press this many pixels from a pad or a rung still counts, which covers the gaps between them.
const ladder_slack = 4.0

// The halves of a double click or a double tap are no farther apart than this.
const double_press_time = 500ms
const double_press_pixels = 32.0

data Click { target: Node, event: MouseEvent }

// A click outside the shielded element, for as long as it could begin a double press.
var first_half: Click? = none

// Whether a press that has reached a pad or the rungs counts. Only a mouse's main button does.
pub fn is_on_ladder(press: PointerEvent) -> Bool {
  press.button == 0 and not is_near_miss(press, ladder_slack)
}

// A click with no count comes from a keyboard or a screen reader, so it can't have missed.
pub fn is_from_keys(click: PointerEvent) -> Bool { click.click_count == 0 }

// A button that ignores a tap that came down beside it, and the second half of a double click.
pub view CarefulButton(children: view(), on.press, ...button) {
  var was_missed = false

  <button
    ...
    on.pointerdown={@was_missed = is_near_miss(event, 0.0)}
    on.click={if is_from_keys(event) or (event.click_count == 1 and not @was_missed) { on.press() }}
  >
    children()
  </button>
}

// A browser that hands a press on still says where it came down.
fn is_near_miss(press: PointerEvent, slack: F64) -> Bool {
  is_across = -slack <= press.x <= press.width + slack
  is_level = -slack <= press.y <= press.height + slack
  press.touch and not (is_across and is_level)
}

// Keeps a tap on this element from being handed to a button beside it. A browser takes anything
// that listens for the mouse to be a control, so the listener has nothing to do.
pub fn keep_taps(element: HTMLElement) {
  element.on_mousedown(_ => {})
}

// The first half of a double press can take away what was pressed, such as a dialog, and leave the
// rest to whatever is under it. Stet drops that on a button, and this drops it on a whole element.
pub fn shield(element: HTMLElement) {
  document.on_click(click => note_click(click, element), capture: true)
  element.on_pointerdown(press => drop_if_left_over(press), capture: true)
  element.on_mousedown(press => drop_if_left_over(press), capture: true)
  element.on_click(press => drop_if_left_over(press), capture: true)
}

fn note_click(click: MouseEvent, shielded: HTMLElement) {
  target = click.target?.as<Node>() else return
  if click.detail == 0 or shielded.contains(target) { return }
  remember(Click { target, event: click })
}

action remember(click: Click) {
  restart if running

  @first_half = click
  await sleep(double_press_time)
  @first_half = none
}

fn drop_if_left_over(press: MouseEvent) {
  first = @first_half else return
  if first.target.is_connected { return }
  distance = (press.client_x - first.event.client_x).hypot(press.client_y - first.event.client_y)
  if distance < double_press_pixels {
    press.prevent_default()
    press.stop_propagation()
  }
}

// This is for a pad or a button, where scrolling would put another rung under the pointer.
pub fn focus_ladder_in_place() { document.element("div#ladder").focus(prevent_scroll: true) }

// This is for a note's key, which can be pressed while the ladder is out of sight. No pointer is
// being aimed, so the page scrolls to show the note.
pub fn focus_ladder_in_view() { Window.focus("ladder") }
