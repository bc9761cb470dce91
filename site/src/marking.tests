import test_tabs { css, open_blank_tab, open_tab }
import ./playing {
  Silence, blow, guess, on_card, press_on_card, row, send, send_and_skip, skip_by_keys,
}
import ./speaker { Speaker }

with test_tabs, Speaker = Silence {}

const arch = "an arch: only up, and then only down"
const bowl = "a bowl: only down, and then only up"

test "a row checks its guess against every edit of the ladder, and marks cost nothing" {
  tab = open_tab("/?evening=17")
  guess(tab, "Vreni", :high_first)
  guess(tab, "Odile", :bowl)
  (vreni, odile) = ("Guess: a start on 11 or 12", "Guess: {bowl}")
  blow(tab, "12 4")
  expect row(tab, :vreni) == [vreni] and row(tab, :odile) == [odile]
  blow(tab, "8")
  expect row(tab, :vreni) == [vreni, "met"] and row(tab, :odile) == [odile, "met"]
  for key in ["left", "left", "down", "down"] { tab.press_in(css("#ladder"), key) }
  expect row(tab, :vreni) == [vreni, "unmet"] and row(tab, :odile) == [odile, "met"]
  press_on_card(tab, "Odile", "Cross off {bowl}")
  expect row(tab, :odile) == [] and on_card(tab, "Odile", "crossed") == [bowl]
  expect row(tab, :ueli) == [] and tab.stored(:local, "alphorn") is none
}

test "a finger can cross a taste off, restore it, pick it and drop it" {
  tab = open_blank_tab()
  tab.add_touch_screen()
  tab.visit("/")
  tab.tap("Ueli’s card")
  for (button, crossed, guessed) in [
    ("Cross off", 1, 0), ("Restore", 0, 0), ("Guess", 0, 1), ("Guess", 0, 0),
  ] {
    tab.tap("{button} {arch}")
    expect tab.count(css(".crossed")) == crossed
    expect tab.count(css(".pick[aria-pressed=true]")) == guessed
  }
}

test "once a second hint reveals a taste, the row checks that, and just that herder's marks are fixed" {
  tab = open_tab("/")
  guess(tab, "Ueli", :arch)
  send_and_skip(tab, "4 10 8")
  guess(tab, "Ueli", :few_notes)
  tab.click("Hint about Ueli")
  expect row(tab, :ueli) == ["Guess: just 3 notes", "met"]
  tab.click("Reveal Ueli’s taste")
  for button in ["Guess {bowl}", "Guess just 3 notes", "Cross off just 3 notes"] {
    press_on_card(tab, "Ueli", button)
    expect row(tab, :ueli) == ["Guess: just 3 notes", "unmet"]
  }

  guess(tab, "Vreni", :arch)
  expect row(tab, :vreni) == ["Guess: {arch}", "met"]
}

test "marks can be changed while a winning call crosses, and not once it has" {
  tab = open_tab("/")
  send(tab, "4 10 8--")
  press_on_card(tab, "Ueli", "Cross off {arch}")
  skip_by_keys(tab)
  press_on_card(tab, "Ueli", "Restore {arch}")
  expect on_card(tab, "Ueli", "crossed") == [arch]
  tab.press("a")
  expect tab.texts(css(".check")).map(words => words.starts_with("met")) == [true, false, true]
}

test "tabs on one evening share its marks, which are kept apart from another evening's" {
  (one, other, elsewhere) = (open_tab("/?evening=17"), open_tab("/?evening=17"), open_tab("/"))
  press_on_card(one, "Ladina", "Cross off {arch}")
  guess(elsewhere, "Ladina", :arch)
  guess(other, "Ladina", :bowl)
  if each(false, true) { one.reload() }
  for tab in [one, other] {
    expect on_card(tab, "Ladina", "crossed") == [arch] and row(tab, :ladina) == ["Guess: {bowl}"]
  }

  one.click("Evening 17")
  one.click("Go to evening 1")
  expect on_card(one, "Ladina", "crossed") == [] and row(one, :ladina) == ["Guess: {arch}"]
}

test "the guesses standing at the send are saved with the call, whatever is marked later" {
  tab = open_tab("/")
  guess(tab, "Ladina", :arch)
  guess(tab, "Vreni", :few_notes)
  send(tab, "4 10 8")
  diary = tab.stored(:local, "alphorn") else panic("nothing was saved")
  expect diary.ends_with(
    `"guesses":[{"call":1,"alp":"vreni","taste":"few_notes"},{"call":1,"alp":"ladina","taste":"arch"}]}]]}`
  )
  guess(tab, "Ladina", :bowl)
  expect tab.stored(:local, "alphorn") == diary
}

test "a mark doesn't undo one that this tab hasn't heard of" {
  tab = open_tab("/")
  tab.store(
    :local,
    "alphorn-marks-1",
    `{"marks":[["ueli",{"guess":"bowl","crossed":[]}]]}`,
    is_heard: false,
  )
  guess(tab, "Vreni", :arch)
  expect tab.texts(css(".guess")) == ["Guess: {arch}", "Guess: {bowl}"]
}

test "damaged marks are dropped without a notice, and cost nothing else" {
  (from, to) =
    each(("bowl", "owl"), ("guess", "gues"), ("bowl", "arch"), ("]]", ""), (`["arch"]`, "null"))
  tab = open_tab("/")
  guess(tab, "Ladina", :arch)
  tab.visit("/?evening=17")
  send_and_skip(tab, "4 10 8")
  tab.click("Hint about Vreni")
  guess(tab, "Ueli", :bowl)
  press_on_card(tab, "Ueli", "Cross off {arch}")
  (diary, text) = (tab.stored(:local, "alphorn"), tab.stored(:local, "alphorn-marks-17"))
  tab.store(:local, "alphorn-marks-17", text?.replace(from, to))
  tab.reload()
  expect tab.count(css(".toast, .guess")) == 0 and on_card(tab, "Ueli", "crossed") == []
  guess(tab, "Sepp", :bowl)
  tab.reload()
  expect tab.texts(css(".guess")) == ["Guess: {bowl}"] and tab.stored(:local, "alphorn") == diary
  tab.visit("/?evening=1")
  expect row(tab, :ladina) == ["Guess: {arch}"]
}

test "marks last for the visit when nothing can be saved" {
  tab = open_blank_tab()
  tab.set_storage_full(true)
  tab.visit("/")
  guess(tab, "Vreni", :arch)
  guess(tab, "Ueli", :bowl)
  expect tab.texts(css(".guess")) == ["Guess: {arch}", "Guess: {bowl}"]
}
