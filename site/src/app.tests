import test_tabs { css, open_tab }
import ./playing { Silence, on_ladder, send_and_skip }
import ./taste { Taste }

with test_tabs, Speaker = Silence {}

test "the first evening has three herders on three peaks" {
  tab = open_tab("/")
  expect tab.texts(css(".pasture")) == ["Vreni", "Ueli", "Ladina"]
  expect tab.count(css(".peak")) == 3
}

test "the help lists every taste, and keys blow nothing while it's open" {
  tab = open_tab("/")
  tab.click("How to play")
  expect tab.count(css(".tastes dd")) == 23
  tab.press("a")
  tab.press("escape")
  expect tab.count(css(".tastes dd")) == 0 and on_ladder(tab) == ""
}

test "the help gives each taste's own words, under its own heading" {
  tab = open_tab("/")
  tab.click("How to play")
  expect tab.texts(css(".tastes dd")) == Taste.all.map(liking => "{liking.wish}")
  lines = tab.texts(css(".tastes > *"))
  headings = ["Shape", "Motion", "Ending", "Opening", "Rhythm", "Range", "Count", "Color"]
  expect headings.map(heading => lines.find(heading)) == [0, 6, 10, 15, 19, 22, 25, 28]
}

test "the help explains cards, guesses and stars" {
  tab = open_tab("/")
  tab.click("How to play")
  expect tab.texts(css(".help p b")) == ["Cards.", "Guesses.", "Stars."]
}

test "the page fits a phone, from the first screen to the last" {
  tab = open_tab("/?evening=3")
  tab.set_frame_rate(4)
  tab.resize(360, 740)
  expect not tab.overflows_horizontally(css("html"))
  send_and_skip(tab, "4 10 5")
  expect tab.is_visible("Next evening") and not tab.overflows_horizontally(css("html"))
}

test "clicking about at random breaks nothing" {
  set_time_limit(120s)
  tab = open_tab("/")
  tab.set_frame_rate(4)
  send_and_skip(tab, "4 10 8")
  tab.run_random_steps(80)
}
