// The player's marks on the evening that's open.
import ./card { Card }
import ./evening { Alp }
import ./game
import ./marks { Marks, Stroke }
import ./taste { Taste }

pub fn marks_on(alp: Alp) -> Marks { game.penciled.get(game.tonight.number, alp) }

pub fn can_mark(card: Card, liking: Taste) -> Bool {
  game.insight(card.herder.alp) != :taste and card.reason_against(liking) is none
}

pub fn mark(card: Card, stroke: Stroke, liking: Taste) {
  if not can_mark(card, liking) { return }
  game.penciled.apply(game.tonight.number, card.herder.alp, stroke, liking)
}
