import test_tabs { BrowserTab, css, open_tab, wait }
import ./evening { Alp }
import ./playing { Silence, blow, lit_peaks, on_ladder }
import ./speaker { Speaker }

with test_tabs, Speaker = Silence {}

// Each call starts the valley sounding, and anything that cuts one short silences it.
fn valley_changes() -> Int {
  Speaker.play.calls.count(play => play.args.channel == :valley)
}

fn answer_counts(tab: BrowserTab) -> List<Int> {
  Alp.all.map(alp => tab.count(css(".alp-{alp.name} .tile")))
}

test "a second call can't rob the player of a win's peaks, its answers or its chord" {
  set_time_limit(120s)
  tab = open_tab("/")
  tab.set_frame_rate(20)
  playing.send(tab, "4 10 8--")
  (diary, changes) = (tab.stored(:local, "alphorn"), valley_changes())
  wait(0.5s)
  tab.press("a")
  tab.press("enter")
  expect tab.count(css(".outcome")) == 0 and on_ladder(tab) == "4, 10, 8 for 3 beats, 4"
  wait(4.8s)
  expect tab.count(css(".outcome")) == 0
  wait(0.3s)
  expect lit_peaks(tab) == [:vreni, :ueli, :ladina]
  expect tab.is_visible("In 1 call and with no hints, before nightfall.")

  // The chord ends at 14.9 s.
  wait(9s)
  expect tab.is_visible("Skip ahead")
  wait(2s)
  expect not tab.is_visible("Skip ahead")
  expect tab.stored(:local, "alphorn") == diary and valley_changes() == changes
}

// Odile's answer arrives at 14.2 s.
test "nothing is sent until the farthest herder's answer arrives" {
  set_time_limit(120s)
  tab = open_tab("/?evening=17")
  tab.set_frame_rate(20)
  playing.send(tab, "4 10 8")
  diary = tab.stored(:local, "alphorn")
  wait(1.3s)
  tab.press_in(css("#ladder"), "enter")
  expect answer_counts(tab) == [0, 0, 0, 0, 0]
  wait(6.7s)
  tab.press("enter")
  expect lit_peaks(tab) == [:ladina, :sepp] and answer_counts(tab) == [1, 1, 0, 0, 0]
  wait(6s)
  tab.press("enter")
  expect tab.stored(:local, "alphorn") == diary and answer_counts(tab) == [1, 1, 1, 1, 0]
  wait(0.4s)
  expect answer_counts(tab) == [1, 1, 1, 1, 1]
  tab.press("enter")
  tab.click("Skip ahead")
  expect tab.count(css(".admirers")) == 2
}

test "Escape on the ladder ends the wait" {
  tab = open_tab("/?evening=17")
  blow(tab, "4 10 8")
  tab.press("enter")
  wait(1s)
  tab.press("escape")
  expect lit_peaks(tab) == [:ladina, :sepp] and answer_counts(tab) == [1, 1, 1, 1, 1]
  expect tab.is_enabled("Call across the valley")
  playing.send(tab, "12 6 5 4")
  tab.click("Skip ahead")
  expect tab.is_visible("In 2 calls and with no hints, before nightfall.")
}
