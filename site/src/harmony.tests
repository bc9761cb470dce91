import test_tabs { BrowserTab, css, open_tab, wait }
import ./playing { Silence, lit_peaks, send, send_and_skip }
import ./speaker { Speaker }

with test_tabs, Speaker = Silence {}

test "the evening is won when the last peak lights, and all is then revealed" {
  tab = open_tab("/")
  send(tab, "4 10 8--")
  wait(5.3s)
  expect not tab.is_visible("You lit the whole range") and tab.count(css(".waves")) == 0
  expect not tab.has_text(css(".about"), "Wants")
  wait(0.3s)
  expect tab.is_visible("You lit the whole range") and tab.count(css(".waves path")) == 3
  expect lit_peaks(tab) == [:vreni, :ueli, :ladina]
  expect tab.is_visible("In 1 call and with no hints, before nightfall.")
  expect tab.texts(css(".hidden-phrase text")) == ["5", "12", "10", "6"]
  expect tab.texts(css(".about")) == [
    "Wants a leap of 5 rungs or more",
    "Wants a last note of 3 beats or more",
    "Wants an arch: only up, and then only down",
  ]
}

test "the hidden phrase wins, and playing on changes the peaks but not the outcome" {
  tab = open_tab("/")
  send_and_skip(tab, "4 4 4")
  tab.click("Hint about Vreni")
  send_and_skip(tab, "5-- 12--- 10 6--")
  send_and_skip(tab, "4 5 6--")
  expect lit_peaks(tab) == [:ueli] and tab.count(css(".waves")) == 0
  expect tab.is_visible("In 2 calls and with 1 hint, before nightfall.")
}

test "night falls with the eighth call, and the evening can still be won" {
  set_time_limit(120s)
  (misses, words) = each(
    (6, "In 7 calls and with no hints, before nightfall."),
    (7, "In 8 calls and with no hints, by starlight."),
  )
  tab = open_tab("/")
  tab.set_frame_rate(4)
  for _ in 0..misses { send_and_skip(tab, "4 4 4") }
  send_and_skip(tab, "4 10 8--")
  expect tab.is_visible(words)
}

fn signs_of_a_win(tab: BrowserTab) -> List<Bool> {
  [
    tab.count(css(".peak:not(.lit)")) == 0,
    tab.count(css(".outcome")) == 1,
    tab.count(css(".waves")) == 1,
    tab.has_text(css(".about"), "Wants"),
    tab.count(css(".evenings .won[aria-current=true]")) == 1,
    tab.name_of(css(".evenings [aria-current=true]")).ends_with(", lit"),
  ]
}

test "every sign of a win comes when the call reaches the farthest herder, and none sooner" {
  set_time_limit(120s)
  (night, call, arrival) = each(
    (1, "4 10 8--", 1800ms + 3644ms),
    (2, "12 4 5--", 1800ms + 5102ms),
    (3, "4 11 5", 1080ms + 6559ms),
  )
  tab = open_tab("/?evening={night}")
  tab.set_frame_rate(20)
  send(tab, call)
  tab.click("Evening {night}")
  for second in 0..=9 {
    expect signs_of_a_win(tab) == List.filled(6, 1s * second >= arrival)
    wait(1s)
  }
}
