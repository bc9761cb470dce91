// Tells the presses that a player aimed at a control from those that only reached it.
import browser

// The halves of a double click or a double tap are no farther apart than this.
const double_press_time = 500ms
const double_press_pixels = 32.0

data Click { target: Node, event: MouseEvent }

// A click outside the shielded element, for as long as it could begin a double press.
var first_half: Click? = none

// A browser hands a finger's press to the nearest control, but still says where it came down.
pub fn is_near_miss(press: PointerEvent, slack: F64 = 0.0) -> Bool {
  is_across = -slack <= press.x <= press.width + slack
  is_level = -slack <= press.y <= press.height + slack
  press.touch and not (is_across and is_level)
}

// The first half of a double press can take away what was pressed, such as a dialog, and leave the
// rest to whatever is under it. Stet drops that on a button, and this drops it on a whole element.
pub fn shield(element: HTMLElement) {
  document.on_click(click => note_click(click, element), capture: true)
  element.on_pointerdown(press => drop_if_left_over(press), capture: true)
  element.on_mousedown(press => drop_if_left_over(press), capture: true)
  element.on_click(press => drop_if_left_over(press), capture: true)
}

fn note_click(click: MouseEvent, shielded: HTMLElement) {
  target = click.target?.as<Node>() else return
  if click.detail == 0 or shielded.contains(target) { return }
  remember(Click { target, event: click })
}

action remember(click: Click) {
  restart if running

  @first_half = click
  await sleep(double_press_time)
  @first_half = none
}

fn drop_if_left_over(press: MouseEvent) {
  first = @first_half else return
  if first.target.is_connected { return }
  distance = (press.client_x - first.event.client_x).hypot(press.client_y - first.event.client_y)
  if distance < double_press_pixels {
    press.prevent_default()
    press.stop_propagation()
  }
}
