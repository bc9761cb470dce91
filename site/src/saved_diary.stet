// The diary that the browser keeps, and the notice if it's found damaged.
import storage
import widgets/toasts
import ./backlog { Backlog, Play }
import ./diary { Diary }
import ./salvage { Salvage }
import ./saving

// Every other key begins with this one, so the routine hears of those saves too. That does no harm,
// since catching up with an unchanged diary changes nothing.
const key = "alphorn"

// `on.outside_change` runs when the diary may have taken in another tab's play.
pub helper keeper(on.outside_change) {
  // While the slot's text is damaged, it uses its default, and its next save sets that text aside.
  // So the default is whatever can be salvaged.
  var salvaged = salvage_saved()

  live slot = storage.slot(
    key,
    @salvaged.diary,
    from_text: salvage.undamaged_diary,
    on.outside_change: on.outside_change(),
  )

  // Once the slot has failed to save, it follows other tabs no more, and its `change` won't save
  // over them. So what's unsaved is kept here, and is added to whatever they've saved.
  var backlog: Backlog? = none

  live routine = saving.routine(key, @backlog is not none, on.catch_up: catch_up(), on.save: save())

  pub live diary = @backlog?.diary else @slot.value

  // The play is worked out only once the diary has caught up, since its guesses depend on that.
  pub fn record(play: fn() -> Play) {
    @routine.change(() => {
      if @backlog is none { mend_if_damaged() }
      var pending = copy @backlog else Backlog(@diary)
      pending.add(play())
      @backlog = pending
    })
  }

  // With no backlog, the slot follows other tabs by itself.
  fn catch_up() {
    var caught_up = copy (@backlog else return)
    newest = Storage.get(:local, key).map(text => salvage.undamaged_diary(text)) else none
    caught_up.follow(newest else salvage_onto(caught_up.saved))
    @backlog = caught_up
    on.outside_change()
  }

  fn save() {
    pending = @backlog else return
    @slot.set(pending.diary)
    if not @slot.has_failed { @backlog = none }
  }

  // If damage comes while the page is open, the slot goes on with what it had, and saving that
  // would lose what another tab has played since.
  fn mend_if_damaged() {
    @slot.read_again()
    if not @slot.is_unreadable { return }
    @backlog = Backlog(salvage_onto(@diary))
    save()
  }

  fn salvage_onto(earlier: Diary) -> Diary {
    @salvaged = salvage_saved().filled_from(earlier)
    @salvaged.diary
  }

  task report_loss {
    restart on @salvaged.notice()

    if @salvaged.notice() is some(words) { toasts.show(words, kind: :warning, duration: 0s) }
  }
}

fn salvage_saved() -> Salvage {
  Storage.get(:local, key).map(text => salvage.of_diary(text)) else Salvage {}
}
