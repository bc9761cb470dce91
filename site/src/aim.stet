// Tells the presses that a player aimed at a control from those that only reached it.

// A browser hands a finger's press to the nearest control, but still says where it came down.
pub fn is_near_miss(press: PointerEvent, slack: F64 = 0.0) -> Bool {
  is_across = -slack <= press.x <= press.width + slack
  is_level = -slack <= press.y <= press.height + slack
  press.touch and not (is_across and is_level)
}
