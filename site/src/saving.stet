// The state of the diary and the ladders that the browser keeps.
import storage
import widgets/toasts
import ./backlog { Backlog, Play }
import ./diary { Diary }
import ./draft { Draft }
import ./evening { EveningNumber }
import ./game
import ./overlay
import ./salvage { Salvage }

const diary_key = "alphorn"
const drafts_key = "alphorn-drafts"

// While a slot's text is damaged, it uses its default, and its next save sets that text aside. So
// the default is whatever can be salvaged.
var salvaged = salvage_diary()
var salvaged_drafts = salvage_drafts()

live slot = storage.slot(
  diary_key,
  @salvaged.diary,
  from_text: salvage.whole_diary,
  on.outside_change: game.drop_overtaken_call(),
)

// Each evening's ladder, as it was last edited. If nothing can be saved, the player is told on
// sending a call, and not at every note.
live drafts_slot = storage.slot(drafts_key, @salvaged_drafts, shows_notice: false)

// Once a slot has failed to save, it follows other tabs no more, and its `change` won't save over
// them. So what's unsaved is kept here, and is added to whatever they've saved.
var backlog: Backlog? = none
var drafts = overlay.over(@salvaged_drafts)

// Both keys begin with the diary's.
live other_tabs = storage.watch(diary_key, on.outside_change: follow_other_tabs())

pub live diary = @backlog?.diary else @slot.value

fn follow_other_tabs() {
  if @backlog is not none { catch_up() }
  if not @drafts.unsaved.is_empty() { catch_up_drafts() }
}

fn salvage_diary() -> Salvage {
  Storage.get(:local, diary_key).map(text => salvage.of_diary(text)) else Salvage {}
}

fn salvage_drafts() -> Map<Int, Draft> {
  salvage.of_drafts(Storage.get(:local, drafts_key) else "")
}

task report_loss {
  restart on @salvaged.notice()

  if @salvaged.notice() is some(words) { toasts.show(words, kind: :warning, duration: 0s) }
}

// Takes in what other tabs have saved, whether or not this one has heard of it.
pub fn catch_up() {
  if @backlog is some(behind) {
    newest = Storage.get(:local, diary_key).map(text => salvage.whole_diary(text)) else none
    var caught_up = copy behind
    caught_up.follow(newest else mend(behind.saved))
    @backlog = caught_up
    game.drop_overtaken_call()
  } else {
    // If damage comes while the page is open, the slot goes on with what it had, and saving that
    // would lose what another tab has played since.
    @slot.read_again()
    if @slot.is_unreadable { save(Backlog(mend(@diary))) }
  }
}

fn mend(earlier: Diary) -> Diary {
  @salvaged = salvage_diary().over(earlier)
  @salvaged.diary
}

// This has to follow catch_up.
pub fn record(play: Play) {
  var pending = copy @backlog else Backlog(@diary)
  pending.add(play)
  save(pending)
}

fn save(take pending: Backlog) {
  @slot.set(pending.diary)
  @backlog = if @slot.has_failed { pending } else { none }
}

fn catch_up_drafts() {
  @drafts_slot.read_again()
  newest = if @drafts_slot.has_failed { salvage_drafts() } else { @drafts_slot.value }
  @drafts.follow(newest)
}

pub fn draft_of(number: EveningNumber) -> Draft? {
  catch_up_drafts()
  @drafts.get(number)
}

pub fn set_draft(number: EveningNumber, ladder: Draft) {
  catch_up_drafts()
  @drafts.set(number, ladder)
  save_drafts()
}

fn save_drafts() {
  @drafts_slot.set(@drafts.all())
  catch_up_drafts()
}

// There may be room by now. This isn't tried on hearing of another tab's save, because two tabs
// that did so at once could save over each other.
task save_on_leaving {
  loop {
    await Window.wait_for(["pagehide"])
    follow_other_tabs()
    if @backlog is some(pending) { save(pending) }
    if not @drafts.unsaved.is_empty() { save_drafts() }
  }
}
