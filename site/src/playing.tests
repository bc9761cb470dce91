// Steps and questions that the page tests share.
import test_tabs { BrowserTab, css, open_blank_tab, wait }
import ./evening { Alp }
import ./notation { notes }
import ./score { Tone }
import ./speaker { Channel, Speaker }
import ./taste { Taste }

// Stands in for the synthesizer, which needs a real browser.
pub data Silence {}

pub Silence is Speaker {
  fn play(self, _channel: Channel, _tones: [Tone]) {}
  fn release(self, _channel: Channel) {}
  fn set_muted(self, _is_muted: Bool) {}
}

// Blows notes such as "4 8 6--" by holding their pads.
pub fn blow(tab: BrowserTab, call: Str) {
  for note in notes(call) {
    tab.hover("Blow harmonic {note.harmonic}")
    tab.pointer_down()
    wait(360ms * note.beats - 200ms)
    tab.pointer_up()
  }
}

// The notes on the ladder, as a screen reader would read them.
pub fn on_ladder(tab: BrowserTab) -> Text {
  List
    .filled_by(tab.count(css(".bar")), i => tab.name_of(css(".bar:nth-child({i + 1})")))
    .join(", ")
}

// Sends a new call, without waiting for the answers.
pub fn send(tab: BrowserTab, call: Str) {
  if tab.is_enabled("Clear") { tab.click("Clear") }
  blow(tab, call)
  tab.click("Call across the valley")
}

pub fn send_and_skip(tab: BrowserTab, call: Str) {
  send(tab, call)
  wait(1s)
  tab.click("Skip ahead")
}

// The herders whose mountains are drawn alight.
pub fn lit_peaks(tab: BrowserTab) -> List<Alp> {
  Alp.all.filter(alp => tab.count(css(".peak.lit[data-alp={alp.name}]")) == 1)
}

// The past calls that are labeled "Best so far", as in "Call 2".
pub fn labeled_best(tab: BrowserTab) -> List<Text> {
  tab.texts(css(".past .caption")).filter_map(it => it.strip_suffix("Best so far")?.trim())
}

pub fn open_calendar(tab: BrowserTab) {
  tab.press_in(css("main > header button[aria-haspopup]"), "enter")
}

// The open calendar's days that have a figure, as in "17 3/5".
pub fn begun(tab: BrowserTab) -> List<Text> {
  days = tab.texts(css(".evenings .begun"))
  expect tab.count(css(".evenings .figure")) == days.size
  days
}

pub fn figures(tab: BrowserTab) -> List<Text> {
  open_calendar(tab)
  days = begun(tab)
  tab.press("escape")
  days
}

// Opens a herder's card, presses one of its buttons, and closes it.
pub fn press_on_card(tab: BrowserTab, herder: Str, button: Str) {
  tab.press_in("{herder}’s card", "enter")
  tab.press_in(button, "enter")
  tab.press("escape")
}

pub fn guess(tab: BrowserTab, herder: Str, liking: Taste) {
  press_on_card(tab, herder, "Guess {liking.wish}")
}

// What a herder's row says of the player's guess, and of the call on the ladder.
pub fn row(tab: BrowserTab, alp: Alp) -> List<Text> {
  tab.texts(css(".entry.alp-{alp.name} .guess, .entry.alp-{alp.name} .check"))
    .map(words => words.replace(" on the ladder", ""))
}

// The words of the tastes on a herder's card that have this class.
pub fn on_card(tab: BrowserTab, herder: Str, class: Str) -> List<Text> {
  tab.press_in("{herder}’s card", "enter")
  found = tab.texts(css(".taste.{class} .wish"))
  tab.press("escape")
  found
}

// The open card's lit calls and its unmoved ones, and how many answers it has.
pub fn evidence(tab: BrowserTab) -> (List<Text>, List<Text>, Int) {
  (
    tab.texts(css(".lit-calls small")),
    tab.texts(css(".unmoved-calls small")),
    tab.count(css(".herder-card .tile")),
  )
}

// This is spelled out, so that it stays the text that was saved before there were guesses.
pub fn old_entry(night: Int, calls: [Str], hints: Str) -> Text {
  saved = calls.map(call => {
    played = notes(call).map(note => "\{\"harmonic\":{note.harmonic},\"beats\":{note.beats}\}")
    "[{played.join(",")}]"
  })

  "[{night},\{\"calls\":[{saved.join(",")}],\"hints\":[{hints}]\}]"
}

pub fn open_old_diary(entries: [Text]) -> BrowserTab {
  tab = open_blank_tab()
  tab.store(:local, "alphorn", "\{\"last_played\":17,\"sittings\":[{entries.join(",")}]\}")
  tab.visit("/")
  tab
}
