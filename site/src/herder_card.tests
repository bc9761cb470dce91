import test_tabs { css, open_tab, wait }
import ./playing { Silence, evidence, on_ladder, send, send_and_skip }
import ./speaker { Speaker }

with test_tabs, Speaker = Silence {}

test "a card starts with the 23 tastes by group, and nothing else" {
  tab = open_tab("/")
  tab.press_in("Ueli’s card", "enter")
  expect tab.name_of(css("dialog")) == "Ueli’s card" and evidence(tab) == ([], [], 0)
  expect tab.texts(css(".group h4"))
    == ["Shape", "Motion", "Ending", "Opening", "Rhythm", "Range", "Count", "Color"]
  expect tab.texts(css(".wish")) == Taste.all.map(liking => "{liking.wish}")
  expect tab.texts(css(".group:nth-child(7) .wish")) == ["just 3 notes", "7 notes or more"]
}

// The second call reaches Ladina at 4.72 s, and her answer is back at 8.37 s.
test "a call joins an open card when that herder's answer arrives" {
  tab = open_tab("/")
  tab.set_frame_rate(10)
  send_and_skip(tab, "4 4 4")
  send(tab, "4 10 8")
  tab.press_in("Ladina’s card", "enter")
  wait(8.2s)
  expect evidence(tab) == ([], ["Call 1"], 1)
  wait(0.3s)
  expect evidence(tab) == (["Call 2"], ["Call 1"], 2)
  expect tab.texts(css(".lit-calls text")) == ["4", "10", "8"]
  expect tab.texts(css(".lit-calls .sr-only")) == [": 4, 10, 8"]
}

test "an answer can be played from the card" {
  tab = open_tab("/")
  send_and_skip(tab, "4 4 4")
  tab.click("Ladina’s card")
  tab.click(css(".herder-card .tile"))
  expect Speaker.play.calls.last()?.args.tones.map(tone => tone.harmonic) == [9, 12, 10, 6]
}

test "Escape closes the card without skipping ahead, and keys blow nothing while it's open" {
  tab = open_tab("/")
  send(tab, "4 10 8")
  tab.press_in("Vreni’s card", "enter")
  tab.press("a")
  expect tab.count(css(".herder-card")) == 1
  tab.press("escape")
  expect tab.count(css(".herder-card")) == 0 and tab.is_focused("Vreni’s card")
  expect tab.is_disabled("Call across the valley") and on_ladder(tab) == "4, 10, 8"
}

test "a full card shows whole on a laptop, and on a phone nothing is cut off" {
  set_time_limit(120s)
  tab = open_tab("/?evening=17")
  tab.set_reduced_motion(true)
  tab.set_frame_rate(1)
  for _ in 0..4 { send_and_skip(tab, "4 4 4") }
  tab.click("Vreni’s card")
  for width in [1280, 390] {
    tab.resize(width, 800)
    frame = tab.bounding_box(css("dialog"))
    parts = tab.bounding_boxes(css(".herder-card .tile, .calls li, .taste, .wish"))
    expect parts.size == 4 + 4 + 23 + 23
    expect frame.x >= 0.0 and frame.x + frame.width <= F64(width)
    expect frame.y >= 0.0 and frame.y + frame.height <= 800.0
    expect parts.all(box => box.x >= frame.x and box.x + box.width <= frame.x + frame.width)
    expect not tab.overflows_horizontally(css("dialog"))
    expect not tab.overflows_horizontally(css("html"))
    if width == 1280 {
      expect parts.all(box => box.y >= frame.y and box.y + box.height <= frame.y + frame.height)
    }
  }
}

test "a double click on a name opens the card, and marks nothing" {
  tab = open_tab("/?evening=17")
  tab.set_reduced_motion(true)
  tab.resize(1280, 800)
  tab.double_click("Ueli’s card")
  expect tab.count(css(".herder-card")) == 1 and tab.count(css(".guessed, .crossed")) == 0
}

test "a hint marks its group on that herder's card alone" {
  tab = open_tab("/")
  send_and_skip(tab, "4 4 4")
  tab.click("Hint about Ueli")
  (name, marked) = each(("Ueli", "Ending · hinted"), ("Vreni", ""))
  tab.click("{name}’s card")
  expect tab.texts(css(".hinted h4")).join("") == marked
}
