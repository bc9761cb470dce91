// The state of the diary and the ladders that the browser keeps.
import storage
import widgets/toasts
import ./draft { Draft }
import ./evening { Alp, EveningNumber }
import ./game
import ./horn { Phrase }
import ./salvage { Salvage }
import ./taste { Taste }

// While a slot's text is damaged, it uses its default, and its next save sets that text aside. So
// the default is whatever can be salvaged.
var salvaged = salvage_diary()
var salvaged_drafts = salvage_drafts()

live slot = storage.slot(
  "alphorn",
  @salvaged.diary,
  from_text: salvage.whole_diary,
  on.outside_change: game.drop_overtaken_call(),
)

pub live diary = @slot.value

// Each evening's ladder, as it was last edited. If nothing can be saved, the player is told on
// sending a call, and not at every note.
live drafts_slot = storage.slot("alphorn-drafts", @salvaged_drafts, shows_notice: false)

fn salvage_diary() -> Salvage {
  Storage.get(:local, "alphorn").map(text => salvage.of_diary(text)) else Salvage {}
}

fn salvage_drafts() -> Map<Int, Draft> {
  salvage.of_drafts(Storage.get(:local, "alphorn-drafts") else "")
}

// If damage comes while the page is open, the slot goes on with what it had, and saving that would
// lose what another tab has played since. After a failed save, though, the slot has the later play.
pub fn mend_before_saving() {
  @slot.read_again()
  if not @slot.is_unreadable or @slot.has_failed { return }
  @salvaged = salvage_diary().over(@diary)
  @slot.set(@salvaged.diary)
}

task report_loss {
  restart on @salvaged.notice()

  if @salvaged.notice() is some(words) { toasts.show(words, kind: :warning, duration: 0s) }
}

pub fn add_call(number: EveningNumber, call: Phrase, guesses: Map<Alp, Taste>) {
  @slot.change(it => it.add_call(number, call, guesses))
}

pub fn add_hint(number: EveningNumber, about: Alp) { @slot.change(it => it.add_hint(number, about)) }

pub fn draft_of(number: EveningNumber) -> Draft? { @drafts_slot.value.get(number) }

pub fn set_draft(number: EveningNumber, ladder: Draft) {
  @drafts_slot.change(it => it[number] = ladder)
}
