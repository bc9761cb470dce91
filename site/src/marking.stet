// The state of the player's marks. Each evening's are saved under a key of their own, so that no
// damage to them can reach another's.
import json { Json }
import storage
import ./card { Card }
import ./evening { Alp, summer_evenings }
import ./game
import ./marks { Marks, Stroke }
import ./taste { Taste }

const key_prefix = "alphorn-marks-"

// One evening's marks.
data Slate { marks: Map<Alp, Marks> }

Slate is Json { is_saved = true }

var slates = read_slates()
var has_failed = false

live other_tabs = storage.watch(key_prefix, on.outside_change: @slates = read_slates())

fn read_slates() -> Map<Int, Slate> {
  var found = Map<Int, Slate>()
  for number in 1..=summer_evenings {
    text = Storage.get(:local, "{key_prefix}{number}") else continue

    // Marks that aren't just as the page wrote them are damaged, and are dropped.
    if json.try_decode<Slate>(text) is some(slate) and json.encode(slate) == text {
      found[number] = slate
    }
  }

  found
}

pub fn marks_on(alp: Alp) -> Marks {
  @slates.get(game.tonight.number)?.marks.get(alp) else Marks()
}

pub fn standing_guesses() -> Map<Alp, Taste> {
  var standing = Map<Alp, Taste>()
  for herder in game.tonight.herders {
    liking = marks_on(herder.alp).standing_guess(game.card_of(herder)) else continue
    standing[herder.alp] = liking
  }

  standing
}

pub fn can_mark(card: Card, liking: Taste) -> Bool {
  game.insight(card.herder.alp) != :taste and card.reason_against(liking) is none
}

pub fn mark(card: Card, stroke: Stroke, liking: Taste) {
  if not can_mark(card, liking) { return }

  // Another tab's marks may not have been heard of yet. After a failed save, though, ours are
  // later.
  if not @has_failed { @slates = read_slates() }
  number = game.tonight.number
  edit slate = @slates.get_or_insert(number, Slate { marks: Map() })
  slate.marks.get_or_insert(card.herder.alp, Marks()).apply(stroke, liking)
  @has_failed = not Storage.set(:local, "{key_prefix}{number}", json.encode(slate))
}
