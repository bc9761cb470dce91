import test_tabs { BrowserTab, css, open_tab, wait }
import ./diary_text { diary_of, entry_text }
import ./playing {
  Silence, evidence, guess, open_calendar, open_saved, send, send_and_skip, skip_by_keys,
}
import ./speaker { Speaker }

with test_tabs, Speaker = Silence {}

fn earned(tab: BrowserTab) -> List<Text> {
  tab.texts(css(".stars .earned")).map(words => words.replace("Earned: ", ""))
}

fn namings(tab: BrowserTab) -> List<Text> {
  tab.texts(css(".naming")).map(words => words.replace("guess ", ""))
}

// The calendar's total, and the stars that it draws on each of these evenings.
fn on_calendar(tab: BrowserTab, nights: [Int]) -> (Text, List<Int>) {
  open_calendar(tab)
  total = tab.texts(css(".total")).join("")
  drawn = nights.map(night => tab.count(css(".evenings button:nth-child({night}) .earned")))
  tab.press("escape")
  (total, drawn)
}

test "stars come with the outcome, and go by the guesses that went with the call" {
  set_time_limit(120s)
  (takes_hint, stars) = each(
    (false, "before nightfall, no hints, every taste named"),
    (true, "before nightfall, every taste named"),
  )
  tab = open_tab("/")
  tab.set_frame_rate(10)
  guess(tab, "Vreni", :wide_leap)
  guess(tab, "Ueli", :long_last)
  guess(tab, "Ladina", :arch)
  send(tab, "4 10 8--")
  wait(1s)
  guess(tab, "Vreni", :few_notes)
  wait(1s)
  if takes_hint { tab.press_in("Hint about Ueli", "enter") }
  wait(3.3s)
  expect tab.count(css(".stars, .naming")) == 0
    and tab.texts(css(".guess"))[0] == "Guess: just 3 notes"
  expect on_calendar(tab, [1]) == ("0 stars this summer", [0])
  wait(0.3s)
  count = if takes_hint { 2 } else { 3 }
  expect on_calendar(tab, [1]) == ("{count} stars this summer", [count])
  expect earned(tab).join(", ") == stars and namings(tab) == ["right", "right", "right"]
}

test "a wrong or missing guess misses the star for naming, and winning again changes nothing" {
  tab = open_tab("/")
  guess(tab, "Vreni", :low_first)
  guess(tab, "Ueli", :long_last)
  for _ in 0..2 {
    send_and_skip(tab, "4 10 8--")
    expect tab.texts(css(".stars li"))
      == ["Earned: before nightfall", "Earned: no hints", "Missed: every taste named"]
    expect namings(tab) == ["wrong", "right", "missing"]
  }
}

test "only the first winning call can name the tastes, and not one before or after it" {
  tab = open_tab("/")
  guess(tab, "Vreni", :wide_leap)
  guess(tab, "Ueli", :long_last)
  guess(tab, "Ladina", :arch)
  send_and_skip(tab, "4 4 4")
  guess(tab, "Ladina", :arch)
  send(tab, "4 10 8--")
  guess(tab, "Ladina", :arch)
  skip_by_keys(tab)
  send_and_skip(tab, "4 10 8--")
  expect earned(tab) == ["before nightfall", "no hints"]
  expect namings(tab) == ["right", "right", "missing"]
}

test "evenings that were won before there were stars get those that they earned" {
  late = ["4 4 4", "4 4 4", "4 4 4", "4 4 4", "4 4 4", "4 4 4", "4 4 4", "4 10 8--"]
  entries = [
    entry_text(1, late),
    entry_text(3, ["4 11 5"]),
    entry_text(17, ["4 10 8"], hints: ["vreni"]),
  ]
  tab = open_saved(diary_of(entries, last_played: 17))
  expect tab.count(css(".toast")) == 0
  expect on_calendar(tab, [1, 3, 17]) == ("3 stars this summer", [1, 2, 0])
  tab.click("Vreni’s card")
  expect evidence(tab) == ([], ["Call 1"], 1) and tab.count(css(".ruled-out")) == 0
  expect tab.texts(css(".hinted h4")) == ["Opening · hinted"]
}

test "a win with no stars is still gold, and a screen reader is told each evening's" {
  late = List.filled(7, "4 4 4"[..]) + ["4 10 8--"]
  entries = [entry_text(1, late, hints: ["ueli"]), entry_text(3, ["4 11 5"], hints: ["ueli"])]
  tab = open_saved(diary_of(entries, last_played: 17))
  tab.click("Evening 17")
  expect tab.texts(css(".won")) == ["1", "3"] and tab.is_visible("1 star this summer")
  told =
    ["1, lit", "2", "3, lit"].map(it => tab.attribute("Go to evening {it}", "aria-description"))
  expect told == ["0 stars", none, "1 star"]
}
