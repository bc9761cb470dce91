// A double click or a double tap does just what one press does, unless it begins on the ladder.
import test_tabs { BrowserTab, css, open_blank_tab, wait }
import ./playing { Silence, blow, on_ladder, send_and_skip }
import ./speaker { Speaker }

with test_tabs, Speaker = Silence {}

type Pointer = mouse | finger

fn open_with(pointer: Pointer, width: Int, night: Int) -> BrowserTab {
  tab = open_blank_tab()
  if pointer == :finger { tab.add_touch_screen() }
  tab.resize(width, 800)
  tab.visit("/?evening={night}")
  tab.set_reduced_motion(true)
  tab.set_frame_rate(2)
  tab
}

// The second tap is aimed at the window, since the first may have changed all that's under it.
fn press_twice(tab: BrowserTab, pointer: Pointer, target: Str) {
  wait(1s)
  if pointer == :mouse { return tab.double_click(target) }
  tab.focus(target)
  box = tab.bounding_box(target)
  tab.tap(target)
  wait(150ms)
  page = tab.bounding_box(css("html"))
  (x, y) = (box.x + box.width / 2.0 + 3.0, box.y + box.height / 2.0 - 3.0)
  tab.finger_down(css("html"), x - page.x, y - page.y)
  tab.finger_up()
}

test "a double press on a day opens it with its ladder as it was" {
  set_time_limit(120s)
  (pointer, width) = each((Pointer.mouse, 1280), (Pointer.finger, 390))
  tab = open_with(pointer, width, 72)
  blow(tab, "4- 6- 8--- 5---")
  ladder = on_ladder(tab)
  tab.visit("/?evening=1")
  tab.click("Evening 1")
  press_twice(tab, pointer, "Go to evening 72")
  expect tab.is_visible("Evening 72") and on_ladder(tab) == ladder
  tab.reload()
  expect on_ladder(tab) == ladder
}

test "a double press on Next evening opens it with its ladder as it was" {
  set_time_limit(120s)
  pointer = each(Pointer.all)
  tab = open_with(pointer, 390, 2)
  blow(tab, "12 4 8")
  tab.visit("/?evening=1")
  send_and_skip(tab, "4 10 8--")
  press_twice(tab, pointer, "Next evening")
  expect tab.is_visible("Evening 2") and on_ladder(tab) == "12, 4, 8"
}
