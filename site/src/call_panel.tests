import test_tabs { css, open_tab, wait }
import ./playing { Silence, answer_counts, blow, lit_peaks, on_ladder, send, send_and_skip }
import ./speaker { Speaker }

with test_tabs, Speaker = Silence {}

// Each call starts the valley sounding, and anything that cuts one short silences it.
fn valley_changes() -> Int {
  Speaker.play.calls.count(play => play.args.channel == :valley)
}

test "a second call can't rob the player of a win's peaks, its answers or its chord" {
  set_time_limit(120s)
  tab = open_tab("/")
  tab.set_frame_rate(20)
  send(tab, "4 10 8--")
  (diary, changes) = (tab.stored(:local, "alphorn"), valley_changes())
  wait(0.5s)
  tab.press("a")
  tab.press("enter")
  expect tab.count(css(".outcome")) == 0 and on_ladder(tab) == "4, 10, 8 for 3 beats, 4"
  wait(4.8s)
  expect tab.count(css(".outcome")) == 0
  wait(0.3s)
  expect lit_peaks(tab) == [:vreni, :ueli, :ladina]
  expect tab.is_visible("In 1 call and with no hints, before nightfall.")

  // The chord ends at 14.9 s.
  wait(9s)
  expect tab.is_visible("Skip ahead")
  wait(2s)
  expect not tab.is_visible("Skip ahead")
  expect tab.stored(:local, "alphorn") == diary and valley_changes() == changes
}

// Odile's answer arrives at 14.2 s.
test "nothing is sent until the farthest herder's answer arrives" {
  set_time_limit(120s)
  tab = open_tab("/?evening=17")
  tab.set_frame_rate(20)
  send(tab, "4 10 8")
  diary = tab.stored(:local, "alphorn")
  wait(1.3s)
  tab.press_in(css("#ladder"), "enter")
  expect answer_counts(tab) == [0, 0, 0, 0, 0]
  wait(6.7s)
  tab.press("enter")
  expect lit_peaks(tab) == [:ladina, :sepp] and answer_counts(tab) == [1, 1, 0, 0, 0]
  wait(6s)
  tab.press("enter")
  expect tab.stored(:local, "alphorn") == diary and answer_counts(tab) == [1, 1, 1, 1, 0]
  wait(0.4s)
  expect answer_counts(tab) == [1, 1, 1, 1, 1]
  tab.press("enter")
  tab.click("Skip ahead")
  expect tab.count(css(".admirers")) == 2
}

test "Escape on the ladder ends the wait" {
  tab = open_tab("/?evening=17")
  blow(tab, "4 10 8")
  tab.press("enter")
  wait(1s)
  tab.press("escape")
  expect lit_peaks(tab) == [:ladina, :sepp] and answer_counts(tab) == [1, 1, 1, 1, 1]
  expect tab.is_enabled("Call across the valley")
  send(tab, "12 6 5 4")
  tab.click("Skip ahead")
  expect tab.is_visible("In 2 calls and with no hints, before nightfall.")
}

test "the wait is ended by skipping, a reload, another evening, or another tab's call on this one" {
  (tab, other) = (open_tab("/?evening=1"), open_tab("/?evening=1"))
  send(tab, "4 10 8")
  expect tab.is_disabled("Call across the valley")
  expect tab.texts(css("#wait")) == ["Answers are coming. Wait, or skip ahead."]
  match each(0..4) {
    0 => tab.press_in("Skip ahead", "enter")
    1 => tab.reload()
    2 => {
      tab.click("Evening 1")
      tab.click("Go to evening 2")
      tab.back()
    }
    else => send(other, "4 5 6")
  }

  expect tab.is_enabled("Call across the valley") and not tab.has_text(css("#wait"), "Wait")
}

test "the player can go on with everything else during the wait, and none of it ends the wait" {
  (tab, other) = (open_tab("/"), open_tab("/?evening=2"))
  send_and_skip(tab, "4 4 4")
  send(tab, "4 10 8")
  tab.click("Hint about Ueli")
  tab.click("Ladina’s answer 1")
  expect Speaker.play.calls.last()?.args.tones.map(tone => tone.harmonic) == [9, 12, 10, 6]
  send(other, "7 7 7")

  // Enter leaves a held note to grow, and the tracing where it is.
  tab.key_down("s")
  tab.press("enter")
  wait(400ms)
  tab.key_up("s")
  expect on_ladder(tab) == "4, 10, 8, 5 for 2 beats" and tab.count(css(".traced")) == 4
  expect tab.is_visible("Listens to how a call ends")

  // This Escape belongs to the help.
  tab.click("How to play")
  expect tab.has_text(css(".shortcuts"), "Skip ahead") and tab.has_text(css(".shortcuts"), "Esc")
  tab.press("escape")
  expect tab.is_disabled("Call across the valley") and tab.count(css(".admirers")) == 1
}

test "the keys still work after the button has been pressed" {
  tab = open_tab("/")
  blow(tab, "4 10 8")
  tab.press_in("Call across the valley", "enter")
  tab.press("escape")
  expect lit_peaks(tab) == [:vreni, :ladina]
}

test "the words about the wait fit in the window with the buttons, and move none of them" {
  (width, height) = each((1366, 650), (1000, 620), (1280, 800), (390, 800))
  tab = open_tab("/?evening=3")
  tab.resize(width, height)
  blow(tab, "4 10 8")
  buttons = tab.bounding_boxes(css(".panel .row button"))
  tab.press("enter")
  words = tab.bounding_box(css("#wait"))
  expect tab.bounding_boxes(css(".panel .row button")) == buttons
  expect (buttons + [words]).all(box => box.y + box.height <= F64(height))
  expect not buttons.any(box => box.overlaps(words))
}
