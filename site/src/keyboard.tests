import test_tabs { css, open_tab, wait }
import ./playing { Silence, blow, lit_peaks, on_ladder, send_and_skip }
import ./pointing { open_with }
import ./speaker { Speaker }

with test_tabs, Speaker = Silence {}

test "an evening can be won from the keyboard alone" {
  tab = open_tab("/")
  for key in "a l g s backspace shift+right shift+right left up down down".words() {
    tab.press(key)
  }

  expect on_ladder(tab) == "4, 10, 8 for 3 beats"
  tab.press("enter")
  wait(6s)
  expect lit_peaks(tab) == [:vreni, :ueli, :ladina]
  for key in "right shift+left up".words() { tab.press(key) }
  expect on_ladder(tab) == "4, 10, 9 for 2 beats"
  tab.press("shift+backspace")
  expect on_ladder(tab) == ""
}

test "when keys overlap, the later one takes over, and a key's repeats add nothing" {
  tab = open_tab("/")
  tab.key_down("a")
  wait(400ms)
  tab.key_repeat("a")
  tab.key_down("d")
  tab.key_up("a")
  wait(800ms)
  tab.key_up("d")
  wait(2s)
  expect on_ladder(tab) == "4 for 2 beats, 6 for 3 beats"
}

test "removing a note while it's held doesn't lengthen the one before" {
  tab = open_tab("/")
  tab.press("a")
  tab.key_down("s")
  tab.press("backspace")
  wait(2s)
  expect on_ladder(tab) == "4"
}

test "Enter sends a call whose notes were clicked" {
  tab = open_tab("/")
  blow(tab, "4 5 6")
  tab.press("enter")
  expect on_ladder(tab) == "4, 5, 6" and tab.is_visible("Skip ahead")
}

test "the browser's own shortcuts blow no notes" {
  tab = open_tab("/")
  tab.press("ctrl+s")
  expect on_ladder(tab) == ""
}

test "holding Enter down sends just one call, even when the wait is over" {
  tab = open_tab("/")
  tab.set_frame_rate(4)
  blow(tab, "4 5 6")
  tab.key_down("enter")
  wait(9s)
  expect tab.is_enabled("Call across the valley")
  tab.key_repeat("enter")
  wait(6s)
  expect tab.is_visible("Take up call 1") and not tab.is_visible("Take up call 2")
}

test "a held note is let go on leaving the tab" {
  tab = open_tab("/")
  tab.key_down("a")
  tab.hide()
  wait(2s)
  tab.show()
  expect on_ladder(tab) == "4"
}

test "the keys that clear the ladder remove a tracing, even if there are no notes" {
  tab = open_tab("/")
  send_and_skip(tab, "4 5 6")
  tab.click("Clear")
  tab.click("Ladina’s answer 1")
  tab.press_in(css("#ladder"), "shift+backspace")
  expect tab.count(css(".traced")) == 0
}

test "a command's keys do what its button does, whatever is on the ladder" {
  set_time_limit(120s)
  (keys, button) = each(
    ("enter", "Call across the valley"),
    ("backspace", "Remove note"),
    ("shift+backspace", "Clear"),
  )
  (notes, is_tracing) = (each("", "7", "7 8 9"), each(false, true))
  (by_key, by_button) = (open_tab("/"), open_tab("/", browser: "other"))
  for tab in [by_key, by_button] {
    tab.set_frame_rate(4)
    send_and_skip(tab, "4 5 6")
    tab.click("Clear")
    blow(tab, notes)
    if is_tracing { tab.click("Ladina’s answer 1") }
  }

  by_key.press_in(css("#ladder"), keys)
  if by_button.is_enabled(button) { by_button.click(button) }
  expect by_key.texts(css(".desk")) == by_button.texts(css(".desk"))
}

test "a note's key brings the ladder into view" {
  tab = open_with(:mouse, 17, 900, height: 400)
  before = tab.bounding_box(css("#ladder"))
  expect before.y + before.height > 400.0
  tab.press("a")
  after = tab.bounding_box(css("#ladder"))
  expect after.y >= 0.0 and after.y + after.height < 401.0 and tab.is_focused(css("#ladder"))
}
