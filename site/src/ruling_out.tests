// Guesses that go with calls on the 17th evening, and what the cards and the rows then say.
import test_tabs { BrowserTab, css, open_blank_tab, open_tab, wait }
import ./playing {
  Silence, evidence, guess, lit_peaks, on_card, press_on_card, row, send, send_and_skip,
  skip_by_keys,
}
import ./speaker { Speaker }

with test_tabs, Speaker = Silence {}

const arch = "an arch: only up, and then only down"
const bowl = "a bowl: only down, and then only up"
const descent = "every note lower than the one before"
const leap = "a leap of 5 rungs or more"

const vrenis_leap = "{leap}: Ruled out by call 1, which has it and left Vreni unmoved"
const sepps_count = "just 3 notes: Ruled out by answer 1, which lacks it"

fn reasons(tab: BrowserTab, herder: Str) -> List<Text> {
  tab.press_in("{herder}’s card", "enter")
  (wishes, why) = (tab.texts(css(".ruled-out .wish")), tab.texts(css(".reason")))
  tab.press("escape")
  List.filled_by(wishes.size, i => "{wishes[i]}: {why[i]}")
}

fn evidence_on(tab: BrowserTab, herder: Str) -> (List<Text>, List<Text>, Int) {
  tab.press_in("{herder}’s card", "enter")
  found = evidence(tab)
  tab.press("escape")
  found
}

fn send_with_four_guesses() -> BrowserTab {
  tab = open_tab("/?evening=17")
  tab.set_frame_rate(10)
  guess(tab, "Vreni", :wide_leap)
  guess(tab, "Ueli", :bowl)
  guess(tab, "Sepp", :few_notes)
  guess(tab, "Odile", :descent)
  send(tab, "4 10 8")
  tab
}

test "a guess is ruled out when the herder's answer arrives, and a right one looks like any other" {
  set_time_limit(120s)
  tab = send_with_four_guesses()
  wait(2.3s)
  expect tab.count(css(".fallen")) == 0 and reasons(tab, "Vreni") == []
  wait(0.5s)
  expect reasons(tab, "Vreni") == [vrenis_leap] and row(tab, :vreni) == ["Ruled out: {leap}"]
  wait(8.2s)
  expect lit_peaks(tab).has(:sepp) and evidence_on(tab, "Sepp") == ([], [], 0)
  expect row(tab, :sepp) == ["Guess: just 3 notes", "met"]
  wait(0.5s)
  expect reasons(tab, "Sepp") == [sepps_count] and row(tab, :sepp) == ["Ruled out: just 3 notes"]
  wait(3.5s)
  expect row(tab, :ueli) == ["Guess: {bowl}", "unmet"] and on_card(tab, "Ueli", "guessed") == [bowl]
  expect row(tab, :odile) == ["Guess: {descent}", "unmet"]
  expect on_card(tab, "Odile", "guessed") == [descent]
}

test "every taste that has gone with a call is tested against the whole card, and no other is" {
  tab = send_with_four_guesses()
  skip_by_keys(tab)
  guess(tab, "Ueli", :high_last)
  guess(tab, "Ladina", :all_even)
  expect reasons(tab, "Ladina") == []
  send(tab, "7 7 7")

  // Ladina's first answer is on her card already.
  expect row(tab, :ladina) == ["Ruled out: only even-numbered harmonics"]
  expect reasons(tab, "Ueli") == []
  skip_by_keys(tab)
  if each(false, true) { tab.reload() }
  expect reasons(tab, "Ladina")
    == ["only even-numbered harmonics: Ruled out by answer 1, which lacks it"]
  expect reasons(tab, "Ueli") == [
    "{bowl}: Ruled out by answer 2, which lacks it",
    "an ending on 11 or 12: Ruled out by answer 2, which lacks it",
  ]
  expect row(tab, :odile) == ["Guess: {descent}", "unmet"]
  expect evidence_on(tab, "Ladina") == (["Call 1"], ["Call 2"], 2)
}

test "a ruled-out taste can't be marked or sent again, and the row says so until another is picked" {
  tab = send_with_four_guesses()
  press_on_card(tab, "Sepp", "Cross off just 3 notes")
  skip_by_keys(tab)
  expect on_card(tab, "Sepp", "crossed") == [] and reasons(tab, "Sepp") == [sepps_count]
  guess(tab, "Sepp", :few_notes)
  expect row(tab, :sepp) == []

  guess(tab, "Vreni", :wide_leap)
  press_on_card(tab, "Vreni", "Cross off {arch}")
  send_and_skip(tab, "4 4 4")
  expect row(tab, :vreni) == ["Ruled out: {leap}"] and on_card(tab, "Vreni", "guessed") == []
  expect tab.stored(:local, "alphorn")?.contains(`{"call":2,"alp":"vreni"`) == false
  guess(tab, "Vreni", :arch)
  expect row(tab, :vreni) == ["Guess: {arch}", "unmet"]
  guess(tab, "Vreni", :arch)
  expect row(tab, :vreni) == [] and reasons(tab, "Vreni") == [vrenis_leap]
}

test "a lit call rules out a taste that it lacks, and a hint rules out nothing" {
  tab = open_tab("/?evening=17")
  guess(tab, "Ladina", :bowl)
  guess(tab, "Ueli", :bowl)
  send_and_skip(tab, "4 10 8")
  expect reasons(tab, "Ladina") == ["{bowl}: Ruled out by call 1, which lacks it and lit the peak"]
  tab.click("Hint about Ueli")
  tab.click("Reveal Ueli’s taste")
  expect reasons(tab, "Ueli") == []
}

test "what's ruled out outlasts damage to the marks" {
  tab = send_with_four_guesses()
  skip_by_keys(tab)
  other = open_tab("/?evening=17")
  press_on_card(tab, "Ladina", "Cross off {arch}")
  expect on_card(other, "Ladina", "crossed") == [arch]
  tab.visit("/?evening=1")
  guess(tab, "Ladina", :arch)
  for each_tab in [tab, other] { each_tab.close() }

  later = open_blank_tab()
  later.store(
    :local,
    "alphorn-marks-17",
    later.stored(:local, "alphorn-marks-17")?.replace("bowl", "owl"),
  )
  later.visit("/?evening=17")
  expect later.count(css(".toast, .guess")) == 0 and on_card(later, "Ladina", "crossed") == []
  expect later.texts(css(".past text")) == ["4", "10", "8"]
  expect reasons(later, "Vreni") == [vrenis_leap] and reasons(later, "Sepp") == [sepps_count]
  later.visit("/?evening=1")
  expect row(later, :ladina) == ["Guess: {arch}"]
}
