// Each evening's ladder, as it was last edited.
import storage
import ./draft { Draft }
import ./evening { EveningNumber }
import ./salvage
import ./saving

const key = "alphorn-drafts"

pub helper keeper() {
  // As with the diary, the slot's default is whatever can be salvaged. If nothing can be saved, the
  // player is told on sending a call, and not at every note.
  var salvaged = salvage_saved()
  live slot = storage.slot(key, @salvaged, shows_notice: false)

  live ladders =
    saving.map_routine(key, @salvaged, () => read_saved(), on.write: @slot.set(value.all()))

  pub fn newest(number: EveningNumber) -> Draft? {
    @ladders.catch_up()
    @ladders.get(number)
  }

  pub fn set(number: EveningNumber, ladder: Draft) { @ladders.change(number, _ => ladder) }

  // Once the slot has failed to save, it follows other tabs no more.
  fn read_saved() -> Map<Int, Draft> {
    @slot.read_again()
    if @slot.has_failed { salvage_saved() } else { @slot.value }
  }
}

fn salvage_saved() -> Map<Int, Draft> { salvage.of_drafts(Storage.get(:local, key) else "") }
