import test_tabs { BoundingBox, css, open_tab, wait }
import ./diary_text { diary_of, entry_text }
import ./evening { Evening }
import ./notation { written }
import ./playing {
  Silence, begun, blow, figures, guess, labeled_best, lit_peaks, on_ladder, open_calendar,
  open_saved, send, send_and_skip,
}
import ./pointing { is_inside }
import ./speaker { Speaker }

with test_tabs, Speaker = Silence {}

test "the next evening starts afresh and in silence, and the last one stays lit" {
  tab = open_tab("/")
  send(tab, "4 10 8--")
  wait(6s)
  tab.click("Next evening")
  expect tab.is_visible("Evening 2") and tab.address() == "/?evening=2"
  expect tab.count(css(".entry")) == 4 and lit_peaks(tab) == [] and on_ladder(tab) == ""
  expect not tab.is_visible("Skip ahead")
  expect Speaker.play.calls.last_where(call => call.args.channel == :valley)?.args.tones == []
  tab.click("Evening 2")
  expect tab.texts(css(".won")) == ["1"]
  tab.click("Go to evening 1, lit")
  expect lit_peaks(tab) == [:vreni, :ueli, :ladina] and on_ladder(tab) == "4, 10, 8 for 3 beats"
}

test "an address that names no evening opens the first" {
  tab = open_tab("/?evening={each("0", "101", "dusk", "")}")
  expect tab.is_visible("Evening 1")
}

test "after the last evening, the summer begins again" {
  tab = open_tab("/?evening=100")
  send_and_skip(tab, written(Evening(100).hidden))
  tab.click("Next evening")
  expect tab.is_visible("Evening 1")
}

test "an evening isn't gold while its winning call is still being blown" {
  tab = open_tab("/")
  send(tab, "4 10 8--")
  tab.click("Evening 1")
  expect tab.texts(css(".won")) == []
}

test "unsent notes and marks don't begin an evening, but a call that lights no peak does" {
  tab = open_tab("/?evening=17")
  blow(tab, "12 4 8")
  guess(tab, "Odile", :bowl)
  expect figures(tab) == []
  send_and_skip(tab, "7 7 8-")
  expect figures(tab) == ["17 0/5"] and tab.texts(css(".past .caption")) == ["Call 1"]
  open_calendar(tab)
  expect tab.attribute("Go to evening 17", "aria-description") == "best 0 of 5 peaks"
  expect tab.has_text(css("dialog .muted"), "3/5 means that your best call lit 3 of its 5 peaks")
}

test "the figure is the best of any one call, from any evening, until stars take its place" {
  set_time_limit(120s)
  tab = open_tab("/?evening=17")
  for call in ["4 10 8", "12 11 10-"] { send_and_skip(tab, call) }
  expect figures(tab) == ["17 2/5"]
  for call in ["12 4 8", "7 7 7"] { send_and_skip(tab, call) }
  expect lit_peaks(tab).size == 1 and figures(tab) == ["17 4/5"]
  tab.reload()
  expect figures(tab) == ["17 4/5"] and labeled_best(tab) == ["Call 3"]
  open_calendar(tab)
  tab.click("Go to evening 5")
  open_calendar(tab)
  expect begun(tab) == ["17 4/5"] and tab.is_visible("0 stars this summer")
  expect tab.attribute("Go to evening 17", "aria-description") == "best 4 of 5 peaks"
  tab.click("Go to evening 17")

  for call in ["12 6 5 4", "7 7 7"] {
    send_and_skip(tab, call)
    open_calendar(tab)
    expect begun(tab) == [] and tab.texts(css(".won")) == ["17"]
    expect tab.count(css(".won .earned")) == 2
    expect tab.attribute("Go to evening 17, lit", "aria-description") == "2 stars"
    tab.press("escape")
  }
}

// A call of three beats reaches Odile after 7.64 s, and one of four after 8 s.
test "an open calendar counts each call when the farthest herder hears it, and no sooner" {
  set_time_limit(120s)
  tab = open_tab("/?evening=17")
  tab.set_frame_rate(10)
  var shown = List<Text>(), labeled = List<Text>()
  steps: List<(Str, Duration, List<Text>, List<Text>)> = [
    ("4 10 8", 7639ms, ["17 2/5"], ["Call 1"]),
    ("12 4 8", 7639ms, ["17 4/5"], ["Call 2"]),
    ("7 7 7", 7639ms, ["17 4/5"], ["Call 2"]),
    ("12 6 5 4", 7999ms, [], []),
  ]
  for (call, arrival, figure, label) in steps {
    send(tab, call)
    open_calendar(tab)
    expect begun(tab) == shown
    wait(arrival - 100ms)
    expect begun(tab) == shown and labeled_best(tab) == labeled
    wait(300ms)
    (shown, labeled) = (figure, label)
    expect begun(tab) == shown and labeled_best(tab) == labeled
    tab.press("escape")
    tab.click("Skip ahead")
  }
}

test "an open calendar keeps up with calls from other tabs, on its own evening or another" {
  (one, other, elsewhere) = (open_tab("/"), open_tab("/"), open_tab("/?evening=2"))
  open_calendar(one)
  send_and_skip(elsewhere, "12 4 8")
  expect begun(one) == ["2 3/4"]
  send(other, "4 10 8")
  send(elsewhere, "7 7 7")
  expect begun(one) == ["1 2/3", "2 3/4"] and labeled_best(one) == ["Call 1"]
}

test "a diary from before there were figures shows them, whole, on a laptop and on a phone" {
  set_time_limit(120s)
  entries = [
    entry_text(1, ["4 10 8", "4 4 4"]),
    entry_text(2, ["12 4 8"]),
    entry_text(3, ["4 11 5"]),
    entry_text(100, ["4 10 8", "7 7 7"]),
  ]
  tab = open_saved(diary_of(entries, last_played: 17))
  tab.set_reduced_motion(true)
  open_calendar(tab)
  expect begun(tab) == ["1 2/3", "2 3/4", "100 2/5"] and tab.texts(css(".won")) == ["3"]
  expect tab.count(css(".won .earned")) == 2 and tab.is_visible("2 stars this summer")
  for width in [1280, 390] {
    tab.resize(width, 800)
    frame = tab.bounding_box(css("dialog"))
    expect is_inside(frame, BoundingBox { x: 0.0, y: 0.0, width: F64(width), height: 800.0 })
    expect tab.bounding_boxes(css("dialog button")).all(box => is_inside(box, frame))
    for night in [1, 2, 100] {
      day = ".evenings button:nth-child({night})"
      expect is_inside(tab.bounding_box(css("{day} .figure")), tab.bounding_box(css(day)))
      expect not tab.overflows_horizontally(css(day))
    }

    expect not tab.overflows_horizontally(css("dialog"))
    expect not tab.overflows_horizontally(css("html"))
  }
}
