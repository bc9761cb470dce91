import test_tabs { BrowserTab, css, open_tab, wait }
import ./playing { Silence, guess, send, send_and_skip }
import ./speaker { Speaker }

with test_tabs, Speaker = Silence {}

fn earned(tab: BrowserTab) -> List<Text> {
  tab.texts(css(".stars .earned")).map(words => words.replace("Earned: ", ""))
}

fn namings(tab: BrowserTab) -> List<Text> {
  tab.texts(css(".naming")).map(words => words.replace("guess ", ""))
}

test "stars come with the outcome, and go by the guesses that went with the call" {
  set_time_limit(120s)
  (takes_hint, stars) = each(
    (false, "before nightfall, no hints, every taste named"),
    (true, "before nightfall, every taste named"),
  )
  tab = open_tab("/")
  tab.set_frame_rate(10)
  guess(tab, "Vreni", :wide_leap)
  guess(tab, "Ueli", :long_last)
  guess(tab, "Ladina", :arch)
  send(tab, "4 10 8--")
  wait(1s)
  guess(tab, "Vreni", :few_notes)
  wait(1s)
  if takes_hint { tab.press_in("Hint about Ueli", "enter") }
  wait(3.3s)
  expect tab.count(css(".stars, .naming")) == 0
    and tab.texts(css(".guess"))[0] == "Guess: just 3 notes"
  wait(0.3s)
  expect earned(tab).join(", ") == stars and namings(tab) == ["right", "right", "right"]
}

test "a wrong or missing guess misses the star for naming, and winning again changes nothing" {
  tab = open_tab("/")
  guess(tab, "Vreni", :low_first)
  guess(tab, "Ueli", :long_last)
  for _ in 0..2 {
    send_and_skip(tab, "4 10 8--")
    expect tab.texts(css(".stars li"))
      == ["Earned: before nightfall", "Earned: no hints", "Missed: every taste named"]
    expect namings(tab) == ["wrong", "right", "missing"]
  }
}

test "only the first winning call can name the tastes, and not one before or after it" {
  tab = open_tab("/")
  guess(tab, "Vreni", :wide_leap)
  guess(tab, "Ueli", :long_last)
  guess(tab, "Ladina", :arch)
  send_and_skip(tab, "4 4 4")
  guess(tab, "Ladina", :arch)
  send(tab, "4 10 8--")
  guess(tab, "Ladina", :arch)
  tab.press_in(css("#ladder"), "escape")
  send_and_skip(tab, "4 10 8--")
  expect earned(tab) == ["before nightfall", "no hints"]
  expect namings(tab) == ["right", "right", "missing"]
}
