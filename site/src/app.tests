import test_tabs { css, open_tab, wait }
import ./playing { Silence, on_ladder, send_and_skip }
import ./taste { Taste }

with test_tabs, Speaker = Silence {}

test "the first evening has three herders on three peaks" {
  tab = open_tab("/")
  expect tab.texts(css(".pasture")) == ["Vreni", "Ueli", "Ladina"]
  expect tab.count(css(".peak")) == 3
}

test "the example in README.md runs as shown" {
  set_time_limit(120s)
  tab = open_tab("/")
  tab.set_frame_rate(4)
  expect tab.is_visible("Evening 1") and tab.is_visible("Press a rung to blow a note.")
  for key in ["a", "j", "g"] { tab.press(key) }
  expect on_ladder(tab) == "4, 10, 8" and tab.is_visible("9 beats of breath left")
  tab.press("enter")
  wait(5s)
  expect tab.texts(css(".verdict")) == ["lit", "unmoved", "lit"]
  expect tab.is_visible("2 of 3 peaks lit")
  wait(4s)
  expect tab.attribute("Ueli’s answer 1", "aria-description")
    == "5 for 2 beats, 6, 7 for 4 beats, 8, 9 for 4 beats"
  expect not tab.has_text(css("#wait"), "Answers are coming")
  for key in ["shift+right", "shift+right", "enter"] { tab.press(key) }
  expect on_ladder(tab) == "4, 10, 8 for 3 beats"
  wait(6s)
  expect tab.is_visible("You lit the whole range") and tab.is_visible("Next evening")
  expect tab.is_visible("In 2 calls and with no hints, before nightfall.")
  expect tab.texts(css(".stars li"))
    == ["Earned: before nightfall", "Earned: no hints", "Missed: every taste named"]
  expect tab.texts(css(".alp-ueli .about")) == ["Wants a last note of 3 beats or more"]
}

test "the help lists every taste, and keys blow nothing while it's open" {
  tab = open_tab("/")
  tab.click("How to play")
  expect tab.count(css(".tastes dd")) == 23
  tab.press("a")
  tab.press("escape")
  expect tab.count(css(".tastes dd")) == 0 and on_ladder(tab) == ""
}

test "the help gives each taste's own words, under its own heading" {
  tab = open_tab("/")
  tab.click("How to play")
  expect tab.texts(css(".tastes dd")) == Taste.all.map(liking => "{liking.wish}")
  lines = tab.texts(css(".tastes > *"))
  headings = ["Shape", "Motion", "Ending", "Opening", "Rhythm", "Range", "Count", "Color"]
  expect headings.map(heading => lines.find(heading)) == [0, 6, 10, 15, 19, 22, 25, 28]
}

test "the help explains cards, guesses and stars" {
  tab = open_tab("/")
  tab.click("How to play")
  expect tab.texts(css(".help p b")) == ["Cards.", "Guesses.", "Stars."]
}

test "the page fits a phone, from the first screen to the last" {
  tab = open_tab("/?evening=3")
  tab.set_frame_rate(4)
  tab.resize(360, 740)
  expect not tab.overflows_horizontally(css("html"))
  send_and_skip(tab, "4 10 5")
  expect tab.is_visible("Next evening") and not tab.overflows_horizontally(css("html"))
}

test "clicking about at random breaks nothing" {
  set_time_limit(120s)
  tab = open_tab("/")
  tab.set_frame_rate(4)
  send_and_skip(tab, "4 10 8")
  tab.run_random_steps(80)
}
