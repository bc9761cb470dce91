// The one routine by which the diary, the ladders and the marks are saved. A tab catches up with
// other tabs before each change, and saves after it. What can't be saved stays in the tab, on top
// of what is saved, and is tried again with the next change or as the page is left.
//
// saved_diary.stet, saved_ladders.stet and saved_marks.stet each say how their own kind is read and
// written.
import storage
import ./overlay { Overlay }

// Runs the routine for the play whose keys begin with `prefix`. `on.catch_up` takes in what other
// tabs have saved, and must write nothing: two tabs that saved on hearing of a third's save could
// save over each other.
pub helper routine(prefix: Str, has_unsaved: Bool, on.catch_up, on.save) {
  live other_tabs = storage.watch(prefix, on.outside_change: on.catch_up())

  // This tab may not have heard of another's latest save.
  pub fn change(make_change: fn()) {
    on.catch_up()
    make_change()
    on.save()
  }

  // There may be room by now.
  task save_on_leaving {
    loop {
      await Window.wait_for(["pagehide"])
      if has_unsaved {
        change(() => {})
      }
    }
  }
}

// Runs the routine for the ladders or the marks, where the later edit of an entry replaces the
// earlier. `read` gives what's saved now.
pub helper map_routine<K: Key + Copy + Owned, V: Equal + Copy + Owned>(
  prefix: Str,
  at_opening: Map<K, V>,
  read: later nonblocking fn() -> Map<K, V>,
  on.write: Overlay<K, V>,
) {
  var kept = Overlay(at_opening)

  live steps =
    routine(prefix, not @kept.unsaved.is_empty(), on.catch_up: catch_up(), on.save: save())

  pub fn get(key: K) -> V? { @kept.get(key) }

  pub fn change(key: K, edited: fn(V?) -> V) {
    @steps.change(() => @kept.set(key, edited(@kept.get(key))))
  }

  pub fn catch_up() { @kept.follow(read()) }

  // Reading back shows which edits were saved.
  fn save() {
    on.write(@kept)
    catch_up()
  }
}
