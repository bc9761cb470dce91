import test_tabs { css, open_tab, wait }
import ./playing { Silence, evidence, on_ladder, send, send_and_skip }
import ./speaker { Speaker }

with test_tabs, Speaker = Silence {}

test "a card starts with the 23 tastes by group, and nothing else" {
  tab = open_tab("/")
  tab.press_in("Ueli’s card", "enter")
  expect tab.name_of(css("dialog")) == "Ueli’s card" and evidence(tab) == ([], [], 0)
  expect tab.texts(css(".group h4"))
    == ["Shape", "Motion", "Ending", "Opening", "Rhythm", "Range", "Count", "Color"]
  expect tab.texts(css(".wish")) == Taste.all.map(liking => "{liking.wish}")
  expect tab.texts(css(".group:nth-child(7) .wish")) == ["just 3 notes", "7 notes or more"]
}

// The second call reaches Ladina at 4.72 s, and her answer is back at 8.37 s.
test "a call joins an open card when that herder's answer arrives" {
  tab = open_tab("/")
  tab.set_frame_rate(10)
  send_and_skip(tab, "4 4 4")
  send(tab, "4 10 8")
  tab.press_in("Ladina’s card", "enter")
  wait(8.2s)
  expect evidence(tab) == ([], ["Call 1"], 1)
  wait(0.3s)
  expect evidence(tab) == (["Call 2"], ["Call 1"], 2)
  expect tab.texts(css(".lit-calls text")) == ["4", "10", "8"]
  expect tab.texts(css(".lit-calls .sr-only")) == [": 4, 10, 8"]
}

test "an answer can be played from the card" {
  tab = open_tab("/")
  send_and_skip(tab, "4 4 4")
  tab.click("Ladina’s card")
  tab.click(css(".herder-card .tile"))
  expect Speaker.play.calls.last()?.args.tones.map(tone => tone.harmonic) == [9, 12, 10, 6]
}

test "Escape closes the card without skipping ahead, and keys blow nothing while it's open" {
  tab = open_tab("/")
  send(tab, "4 10 8")
  tab.press_in("Vreni’s card", "enter")
  tab.press("a")
  expect tab.count(css(".herder-card")) == 1
  tab.press("escape")
  expect tab.count(css(".herder-card")) == 0 and tab.is_focused("Vreni’s card")
  expect tab.is_disabled("Call across the valley") and on_ladder(tab) == "4, 10, 8"
}

test "a hint marks its group on that herder's card alone" {
  tab = open_tab("/")
  send_and_skip(tab, "4 4 4")
  tab.click("Hint about Ueli")
  (name, marked) = each(("Ueli", "Ending · hinted"), ("Vreni", ""))
  tab.click("{name}’s card")
  expect tab.texts(css(".hinted h4")).join("") == marked
}
