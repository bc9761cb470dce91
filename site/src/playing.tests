// Steps and questions that the page tests share.
import test_tabs { BrowserTab, css, open_blank_tab, wait }
import ./evening { Alp }
import ./horn { Note }
import ./notation { notes }
import ./score { Tone }
import ./speaker { Channel, Speaker }
import ./taste { Taste }

// Stands in for the synthesizer, which needs a real browser.
pub data Silence {}

pub Silence is Speaker {
  fn play(self, _channel: Channel, _tones: [Tone]) {}
  fn release(self, _channel: Channel) {}
  fn set_muted(self, _is_muted: Bool) {}
}

// Opens the page in a browser that has this text saved as its diary.
pub fn open_saved(diary: Str, address: Str = "/") -> BrowserTab {
  tab = open_blank_tab()
  tab.store(:local, "alphorn", diary)
  tab.visit(address)
  tab
}

// Blows notes such as "4 8 6--" by holding their pads.
pub fn blow(tab: BrowserTab, call: Str) {
  for note in notes(call) {
    tab.hover("Blow harmonic {note.harmonic}")
    tab.pointer_down()
    wait(360ms * note.beats - 200ms)
    tab.pointer_up()
  }
}

// The notes on the ladder, as a screen reader would read them.
pub fn on_ladder(tab: BrowserTab) -> Text {
  List
    .filled_by(tab.count(css(".bar")), i => tab.name_of(css(".bar:nth-child({i + 1})")))
    .join(", ")
}

// Sends a new call, without waiting for the answers.
pub fn send(tab: BrowserTab, call: Str) {
  if tab.is_enabled("Clear") { tab.click("Clear") }
  blow(tab, call)
  tab.click("Call across the valley")
}

pub fn send_and_skip(tab: BrowserTab, call: Str) {
  send(tab, call)
  wait(1s)
  tab.click("Skip ahead")
}

// A test that keeps to the keys can stay in the simulated browser. Clicks would move it to
// Chromium, which is many times slower.
fn key_for(note: Note) -> Text {
  ["a", "s", "d", "f", "g", "h", "j", "k", "l"][note.harmonic - 4]
}

// Blows a note by holding its key, and gives the time that this took.
pub fn hold_key(tab: BrowserTab, note: Note) -> ignorable Duration {
  time = 360ms * note.beats - 300ms
  tab.key_down(key_for(note))
  wait(time)
  tab.key_up(key_for(note))
  time
}

pub fn clear_by_keys(tab: BrowserTab) { tab.press_in(css("#ladder"), "shift+backspace") }

pub fn skip_by_keys(tab: BrowserTab) { tab.press_in(css("#ladder"), "escape") }

// Puts a new call on the ladder, and lets no time pass.
pub fn type_call(tab: BrowserTab, call: Str) {
  clear_by_keys(tab)
  for note in notes(call) {
    tab.press(key_for(note))
    for _ in 1..note.beats { tab.press("shift+right") }
  }
}

// These two are like `send` and `send_and_skip`, but let no time pass.
pub fn send_by_keys(tab: BrowserTab, call: Str) {
  type_call(tab, call)
  tab.press("enter")
}

pub fn send_and_skip_by_keys(tab: BrowserTab, call: Str) {
  send_by_keys(tab, call)
  tab.press("escape")
}

// How many answers are noted in each herder's row.
pub fn answer_counts(tab: BrowserTab) -> List<Int> {
  Alp.all[..tab.count(css(".entry"))].map(alp => tab.count(css(".alp-{alp.name} .tile")))
}

// The herders whose mountains are drawn alight.
pub fn lit_peaks(tab: BrowserTab) -> List<Alp> {
  Alp.all.filter(alp => tab.count(css(".peak.lit[data-alp={alp.name}]")) == 1)
}

// The past calls that are labeled "Best so far", as in "Call 2".
pub fn labeled_best(tab: BrowserTab) -> List<Text> {
  tab.texts(css(".past .caption")).filter_map(it => it.strip_suffix("Best so far")?.trim())
}

pub fn open_calendar(tab: BrowserTab) {
  tab.press_in(css("main > header button[aria-haspopup]"), "enter")
}

pub fn go_to(tab: BrowserTab, night: Int) {
  open_calendar(tab)
  tab.press_in(css(".evenings button:nth-child({night})"), "enter")
}

// The open calendar's days that have a figure, as in "17 3/5".
pub fn begun(tab: BrowserTab) -> List<Text> {
  days = tab.texts(css(".evenings .begun"))
  expect tab.count(css(".evenings .figure")) == days.size
  days
}

pub fn figures(tab: BrowserTab) -> List<Text> {
  open_calendar(tab)
  days = begun(tab)
  tab.press("escape")
  days
}

// Opens a herder's card, presses one of its buttons, and closes it.
pub fn press_on_card(tab: BrowserTab, herder: Str, button: Str) {
  tab.press_in("{herder}’s card", "enter")
  tab.press_in(button, "enter")
  tab.press("escape")
}

pub fn guess(tab: BrowserTab, herder: Str, liking: Taste) {
  press_on_card(tab, herder, "Guess {liking.wish}")
}

// What a herder's row says of the player's guess, and of the call on the ladder.
pub fn row(tab: BrowserTab, alp: Alp) -> List<Text> {
  tab.texts(css(".entry.alp-{alp.name} .guess, .entry.alp-{alp.name} .check"))
    .map(words => words.replace(" on the ladder", ""))
}

// The words of the tastes on a herder's card that have this class.
pub fn on_card(tab: BrowserTab, herder: Str, class: Str) -> List<Text> {
  tab.press_in("{herder}’s card", "enter")
  found = tab.texts(css(".taste.{class} .wish"))
  tab.press("escape")
  found
}

// The open card's lit calls and its unmoved ones, and how many answers it has.
pub fn evidence(tab: BrowserTab) -> (List<Text>, List<Text>, Int) {
  (
    tab.texts(css(".lit-calls small")),
    tab.texts(css(".unmoved-calls small")),
    tab.count(css(".herder-card .tile")),
  )
}
