import test_tabs { css, open_tab, wait }
import ./playing { Silence, on_ladder, send, send_and_skip }
import ./speaker { Speaker }

with test_tabs, Speaker = Silence {}

test "a call is listed with who liked it, but not before they've all heard it" {
  tab = open_tab("/")
  send_and_skip(tab, "4 4 4")
  send(tab, "4 10 8")
  wait(4s)
  expect tab.texts(css(".admirers")) == ["No peak lit"]
  wait(1s)
  expect tab.texts(css(".admirers")) == ["No peak lit", "Vreni Ladina"]
  expect tab.texts(css(".past text")) == ["4", "4", "4", "4", "10", "8"]
}

test "an earlier call can be put back on the ladder" {
  tab = open_tab("/")
  send_and_skip(tab, "4 5 6--")
  send_and_skip(tab, "9 9 9")
  tab.click("Take up call 1")
  expect on_ladder(tab) == "4, 5, 6 for 3 beats"
}
