// Steps and questions that the page tests share.
import test_tabs { BrowserTab, css, wait }
import ./notation { notes }

// Blows notes such as "4 8 6--" by holding their pads.
pub fn blow(tab: BrowserTab, call: Str) {
  for note in notes(call) {
    tab.hover("Blow harmonic {note.harmonic}")
    tab.pointer_down()
    wait(360ms * note.beats - 200ms)
    tab.pointer_up()
  }
}

// The notes on the ladder, as a screen reader would read them.
pub fn on_ladder(tab: BrowserTab) -> Text {
  List
    .filled_by(tab.count(css(".bar")), i => tab.name_of(css(".bar:nth-child({i + 1})")))
    .join(", ")
}
