// While there's room, whatever is played in any tab is saved.
import test_tabs { BrowserTab, css, open_tab }
import ./notation { notes }
import ./playing { Silence, figures, on_ladder, open_calendar }
import ./speaker { Speaker }

with test_tabs, Speaker = Silence {}

// Clicks would move these tests to Chromium, which is many times slower.
fn shape(tab: BrowserTab, call: Str) {
  tab.press_in(css("#ladder"), "shift+backspace")
  for note in notes(call) {
    tab.press(["a", "s", "d", "f", "g", "h", "j", "k", "l"][note.harmonic - 4])
  }
}

fn send(tab: BrowserTab, call: Str) {
  shape(tab, call)
  tab.press("enter")
  tab.press("escape")
}

fn go_to(tab: BrowserTab, night: Int) {
  open_calendar(tab)
  tab.press_in(css(".evenings button:nth-child({night})"), "enter")
}

fn past_calls(tab: BrowserTab) -> List<Text> {
  List.filled_by(tab.count(css(".past li")), index => {
    tab.texts(css(".past li:nth-child({index + 1}) text")).join(" ")
  })
}

const failure = "Your changes couldn't be saved on this device."

test "a tab that once failed to save shows another's play, and saves its own beside it" {
  one = open_tab("/?evening=17")
  one.set_storage_full(true)
  send(one, "4 10 8")
  expect one.is_visible(failure)
  one.set_storage_full(false)
  one.press_in("Dismiss", "enter")
  send(open_tab("/?evening=2"), "12 4 8")
  expect figures(one) == ["2 3/4", "17 2/5"]

  send(one, "12 6 5 4")
  go_to(one, 18)
  send(one, "7 7 7")
  one.reload()
  expect past_calls(one) == ["7 7 7"]
  go_to(one, 17)
  expect past_calls(one) == ["4 10 8", "12 6 5 4"] and one.count(css(".outcome .earned")) == 2
  go_to(one, 2)
  expect past_calls(one) == ["12 4 8"]
}

test "a tab that once failed to save a ladder saves it beside another tab's" {
  one = open_tab("/?evening=17")
  one.set_storage_full(true)
  shape(one, "4 5 6")
  one.set_storage_full(false)
  shape(open_tab("/?evening=2"), "7 8 9")
  shape(one, "10 11 12")
  one.reload()
  expect on_ladder(one) == "10, 11, 12"
  go_to(one, 2)
  expect on_ladder(one) == "7, 8, 9"
}
