import test_tabs { css, open_tab }
import ./playing { Silence, send_and_skip }
import ./speaker { Speaker }

with test_tabs, Speaker = Silence {}

test "a sketch has a line for every beat, and cuts a long note at each of its own" {
  tab = open_tab("/")
  send_and_skip(tab, "12- 8 4--")
  lines = tab.attribute(css(".past .beats"), "d") else panic("no beats are marked")
  expect lines.starts_with("M0 9v48M10 9v48") and lines.ends_with("M110 9v48M120 9v48")

  // The 12 lies from 0 to 20, and the 4 from 30 to 60.
  expect tab.count(css(".past .notches")) == 2
  cuts = [1, 3].map(nth => tab.attribute(css(".past rect:nth-of-type({nth}) + .notches"), "d"))
  expect cuts == ["M10 11v4", "M40 51v4M50 51v4"]
}
