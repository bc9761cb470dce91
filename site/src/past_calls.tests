import test_tabs { css, open_tab, wait }
import ./playing { Silence, labeled_best, on_ladder, send, send_and_skip }
import ./speaker { Speaker }

with test_tabs, Speaker = Silence {}

test "a call is listed with who liked it, but not before they've all heard it" {
  tab = open_tab("/")
  send_and_skip(tab, "4 4 4")
  send(tab, "4 10 8")
  wait(4s)
  expect tab.texts(css(".admirers")) == ["No peak lit"]
  wait(1s)
  expect tab.texts(css(".admirers")) == ["No peak lit", "Vreni Ladina"]
  expect tab.texts(css(".past text")) == ["4", "4", "4", "4", "10", "8"]
}

test "an earlier call can be put back on the ladder" {
  tab = open_tab("/")
  send_and_skip(tab, "4 5 6--")
  send_and_skip(tab, "9 9 9")
  tab.click("Take up call 1")
  expect on_ladder(tab) == "4, 5, 6 for 3 beats"
}

test "each call shows its number, and none is the best while no peak has been lit" {
  tab = open_tab("/?evening=17")
  for _ in 0..2 { send_and_skip(tab, "7 7 8-") }
  expect tab.texts(css(".past .caption")) == ["Call 1", "Call 2"]
  expect tab.attribute("Take up call 1", "aria-description") == "7, 7, 8 for 2 beats"
}

test "the earliest of the best calls is labeled, for a screen reader too, until the evening is won" {
  tab = open_tab("/?evening=17")
  for call in ["4 10 8", "12 11 10-"] { send_and_skip(tab, call) }
  expect tab.texts(css(".admirers")) == ["Ladina Sepp", "Vreni Odile"]
  expect labeled_best(tab) == ["Call 1"]
  expect [1, 2].map(number => tab.attribute("Take up call {number}", "aria-description"))
    == ["Best so far: 4, 10, 8", "12, 11, 10 for 2 beats"]
  for call in ["12 4 8", "7 7 7"] { send_and_skip(tab, call) }
  expect labeled_best(tab) == ["Call 3"]
  for call in ["12 6 5 4", "7 7 7"] {
    send_and_skip(tab, call)
    expect labeled_best(tab) == []
  }
}
