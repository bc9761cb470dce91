// A double click or a double tap does just what one press does, unless it begins on the ladder.
import test_tabs { BrowserTab, css, wait }
import ./diary_text { diary_of, entry_text }
import ./playing { Silence, blow, clear_by_keys, on_ladder, open_calendar, send_and_skip }
import ./pointing { Pointer, open_with }
import ./speaker { Speaker }

with test_tabs, Speaker = Silence {}

fn press_twice(tab: BrowserTab, pointer: Pointer, target: Str) {
  wait(1s)
  tab.focus(target)
  (x, y) = middle_of(tab, target)
  press_at(tab, pointer, x, y, is_double: true)
}

fn middle_of(tab: BrowserTab, target: Str) -> (F64, F64) {
  box = tab.bounding_box(target)
  (box.x + box.width / 2.0, box.y + box.height / 2.0)
}

// This aims at the window, since a first press may change all that's under a second.
fn press_at(tab: BrowserTab, pointer: Pointer, x: F64, y: F64, is_double: Bool = false) {
  top = css(if tab.count(css("dialog")) == 0 { "html" } else { "dialog" })
  box = tab.bounding_box(top)
  if pointer == :finger {
    tab.finger_down(top, x - box.x, y - box.y)
    tab.finger_up()
    if is_double {
      wait(150ms)
      press_at(tab, pointer, x + 3.0, y - 3.0)
    }
  } else {
    tab.point_at(top, x - box.x, y - box.y)
    if is_double { return tab.double_click(top) }
    tab.pointer_down()
    tab.pointer_up()
  }
}

test "a double press on a day opens it with its ladder as it was" {
  set_time_limit(120s)
  (pointer, width) = each((Pointer.mouse, 1280), (Pointer.finger, 390))
  tab = open_with(pointer, 72, width)
  blow(tab, "4- 6- 8--- 5---")
  ladder = on_ladder(tab)
  tab.visit("/?evening=1")
  tab.click("Evening 1")
  press_twice(tab, pointer, "Go to evening 72")
  expect tab.is_visible("Evening 72") and on_ladder(tab) == ladder
  tab.reload()
  expect on_ladder(tab) == ladder
}

test "a double press on Next evening opens it with its ladder as it was" {
  set_time_limit(120s)
  pointer = each(Pointer.all)
  tab = open_with(pointer, 2, 390)
  blow(tab, "12 4 8")
  tab.visit("/?evening=1")
  send_and_skip(tab, "4 10 8--")
  press_twice(tab, pointer, "Next evening")
  expect tab.is_visible("Evening 2") and on_ladder(tab) == "12, 4, 8"
}

// Each of these lies over the ladder, or leads to an evening whose ladder does.
type Cover = day(Int) | calendar_close | backdrop | notice | next_evening

const covers: List<Cover> = [
  :day(71), :day(72), :day(80), :day(92), :calendar_close, :backdrop, :notice, :next_evening,
]

// Gives the spot to press.
fn put_up(tab: BrowserTab, cover: Cover) -> (F64, F64) {
  if cover is :day(_) | :calendar_close | :backdrop { open_calendar(tab) }
  match cover {
    :day(night) => middle_of(tab, "Go to evening {night}")
    :calendar_close => middle_of(tab, "Close")
    :backdrop => middle_of(tab, "Blow harmonic 4")
    :notice => middle_of(tab, "Dismiss")
    :next_evening => {
      tab.focus("Next evening")
      middle_of(tab, "Next evening")
    }
  }
}

// Evenings 1 and 2 are won, and the damage to evening 9 brings a notice.
fn after_pressing(tab: BrowserTab, pointer: Pointer, cover: Cover, is_double: Bool) -> List<Text?> {
  var entries: List<Text> = [entry_text(1, ["4 10 8--"]), entry_text(2, ["12 4 5--"])]
  if cover == :notice { entries.push("[9,3]") }
  tab.store(:local, "alphorn", diary_of(entries))
  tab.store(:local, "alphorn-drafts", none)
  tab.visit("/?evening=1")
  (x, y) = put_up(tab, cover)
  press_at(tab, pointer, x, y, is_double: is_double)
  [tab.address(), on_ladder(tab), tab.stored(:local, "alphorn-drafts")]
}

test "whatever lies over the ladder, a double press on it does just what one does" {
  set_time_limit(240s)
  (pointer, width, height) = each((Pointer.mouse, 1280, 800), (Pointer.finger, 390, 660))
  cover = each(covers)
  tab = open_with(pointer, 1, width, height: height)
  expect after_pressing(tab, pointer, cover, true) == after_pressing(tab, pointer, cover, false)
}

test "a press on the ladder counts if it's a moment after a day's, or somewhere else" {
  set_time_limit(120s)
  (pointer, width) = each((Pointer.mouse, 1280), (Pointer.finger, 390))
  tab = open_with(pointer, 1, width)
  (x, y) = put_up(tab, :day(72))
  press_at(tab, pointer, x, y)
  press_at(tab, pointer, x, y + 64.0)
  expect tab.count(css(".bar")) == 1
  clear_by_keys(tab)
  wait(600ms)
  press_at(tab, pointer, x, y)
  expect tab.count(css(".bar")) == 1
}

test "quick presses that begin on the ladder all count, even just after Clear" {
  set_time_limit(120s)
  pointer = each(Pointer.all)
  tab = open_with(pointer, 1, 390)
  blow(tab, "9")
  (clear_x, clear_y) = middle_of(tab, "Clear")
  (pad_x, pad_y) = middle_of(tab, "Blow harmonic 4")
  press_at(tab, pointer, clear_x, clear_y - 15.0)
  for x in [clear_x, 300.0, 300.0, pad_x, pad_x] { press_at(tab, pointer, x, pad_y) }
  expect on_ladder(tab) == "4, 4, 4, 4, 4"
}
