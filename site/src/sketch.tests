import test_tabs { BrowserTab, css, open_tab }
import ./playing { Silence, send_and_skip }
import ./speaker { Speaker }

with test_tabs, Speaker = Silence {}

test "a sketch has a line for every beat, and cuts a long note at each of its own" {
  tab = open_tab("/")
  send_and_skip(tab, "12- 8 4--")
  lines = tab.attribute(css(".past .beats"), "d") else panic("no beats are marked")
  expect lines.starts_with("M0 9v48M10 9v48") and lines.ends_with("M110 9v48M120 9v48")

  // The 12 lies from 0 to 20, and the 4 from 30 to 60.
  expect tab.count(css(".past .notches")) == 2
  cuts = [1, 3].map(nth => tab.attribute(css(".past rect:nth-of-type({nth}) + .notches"), "d"))
  expect cuts == ["M10 11v4", "M40 51v4M50 51v4"]
}

// Whether each number in a past call's sketch is written above its note or below it.
fn sides(tab: BrowserTab, call: Int) -> Text {
  sketch = ".past li:nth-child({call})"
  notes = tab.bounding_boxes(css("{sketch} rect"))
  numbers = tab.bounding_boxes(css("{sketch} text"))
  List
    .filled_by(notes.size, i => if numbers[i].y < notes[i].y { "above" } else { "below" })
    .join(" ")
}

test "a number goes below its note only where it would touch its neighbors" {
  set_time_limit(120s)
  tab = open_tab("/?evening=17")
  for call in ["11 12 11", "11 12- 11", "7 8 7", "4 12 4"] { send_and_skip(tab, call) }
  expect sides(tab, 1) == "above below above"
  for call in 2..=4 { expect sides(tab, call) == "above above above" }
}
