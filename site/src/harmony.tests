import test_tabs { css, open_tab, wait }
import ./playing { Silence, lit_peaks, send, send_and_skip }
import ./speaker { Speaker }

with test_tabs, Speaker = Silence {}

test "the evening is won when the last peak lights, and all is then revealed" {
  tab = open_tab("/")
  send(tab, "4 10 8--")
  wait(5.3s)
  expect not tab.is_visible("You lit the whole range") and tab.count(css(".waves")) == 0
  expect not tab.has_text(css(".about"), "Wants")
  wait(0.3s)
  expect tab.is_visible("You lit the whole range") and tab.count(css(".waves path")) == 3
  expect lit_peaks(tab) == [:vreni, :ueli, :ladina]
  expect tab.is_visible("In 1 call and with no hints, before nightfall.")
  expect tab.texts(css(".hidden-phrase text")) == ["5", "12", "10", "6"]
  expect tab.texts(css(".about")) == [
    "Wants a leap of 5 rungs or more",
    "Wants a last note of 3 beats or more",
    "Wants an arch: only up, and then only down",
  ]
}

test "the hidden phrase wins, and playing on changes the peaks but not the outcome" {
  tab = open_tab("/")
  send_and_skip(tab, "4 4 4")
  tab.click("Hint about Vreni")
  send_and_skip(tab, "5-- 12--- 10 6--")
  send_and_skip(tab, "4 5 6--")
  expect lit_peaks(tab) == [:ueli] and tab.count(css(".waves")) == 0
  expect tab.is_visible("In 2 calls and with 1 hint, before nightfall.")
}

test "night falls with the eighth call, and the evening can still be won" {
  set_time_limit(120s)
  (misses, words) = each(
    (6, "In 7 calls and with no hints, before nightfall."),
    (7, "In 8 calls and with no hints, by starlight."),
  )
  tab = open_tab("/")
  tab.set_frame_rate(4)
  for _ in 0..misses { send_and_skip(tab, "4 4 4") }
  send_and_skip(tab, "4 10 8--")
  expect tab.is_visible(words)
}
