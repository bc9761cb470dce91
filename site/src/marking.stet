// The state of the player's marks. Each evening's are saved under a key of their own, so that no
// damage to them can reach another's.
import json { Json }
import storage
import ./card { Card }
import ./evening { Alp, summer_evenings }
import ./game
import ./marks { Marks, Stroke }
import ./overlay
import ./taste { Taste }

const key_prefix = "alphorn-marks-"

// One evening's marks.
data Slate { marks: Map<Alp, Marks> }

Slate is Json { is_saved = true }

// Each herder's marks, by evening.
var penciled = overlay.over(read_marks())

live other_tabs = storage.watch(key_prefix, on.outside_change: catch_up())

fn read_marks() -> Map<(Int, Alp), Marks> {
  var found = Map<(Int, Alp), Marks>()
  for number in 1..=summer_evenings {
    text = Storage.get(:local, "{key_prefix}{number}") else continue

    // Marks that aren't just as the page wrote them are damaged, and are dropped.
    if json.try_decode<Slate>(text) is some(slate) and json.encode(slate) == text {
      for alp, marked in slate.marks { found[(number, alp)] = marked }
    }
  }

  found
}

fn catch_up() { @penciled.follow(read_marks()) }

// Whatever can't be saved now is tried again next time.
fn save() {
  for number in Set.of(@penciled.unsaved.keys().map(key => key.0)) {
    var slate = Slate { marks: Map() }
    for key, marked in @penciled.all() {
      if key.0 == number { slate.marks[key.1] = marked }
    }

    _ = Storage.set(:local, "{key_prefix}{number}", json.encode(slate))
  }

  catch_up()
}

task save_on_leaving {
  loop {
    await Window.wait_for(["pagehide"])
    if @penciled.unsaved.is_empty() { continue }
    catch_up()
    save()
  }
}

pub fn marks_on(alp: Alp) -> Marks { @penciled.get((game.tonight.number, alp)) else Marks() }

pub fn standing_guesses() -> Map<Alp, Taste> {
  var standing = Map<Alp, Taste>()
  for herder in game.tonight.herders {
    liking = marks_on(herder.alp).standing_guess(game.card_of(herder)) else continue
    standing[herder.alp] = liking
  }

  standing
}

pub fn can_mark(card: Card, liking: Taste) -> Bool {
  game.insight(card.herder.alp) != :taste and card.reason_against(liking) is none
}

pub fn mark(card: Card, stroke: Stroke, liking: Taste) {
  if not can_mark(card, liking) { return }

  // Another tab's marks may not have been heard of yet.
  catch_up()
  var marked = marks_on(card.herder.alp)
  marked.apply(stroke, liking)
  @penciled.set((game.tonight.number, card.herder.alp), marked)
  save()
}
