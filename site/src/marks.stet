// What the player has penciled on one herder's card.
import json { Json }
import ./card { Card }
import ./taste { Taste }

pub type Marks { pub readonly guess: Taste?, pub readonly crossed: List<Taste> }
  claim if @guess is some(liking) { not @crossed.has(liking) }

pub Marks is Json

pub type Stroke = pick | drop | cross_off | restore

pub fn Marks.new() -> Marks { Marks { guess: none, crossed: [] } }

// A guess that's been ruled out no longer stands. It's kept so that the herder's row can say so.
pub fn Marks.standing_guess(self, card: Card) -> Taste? {
  claim every liking: Taste {
    (result == liking) == (@guess == liking and card.reason_against(liking) is none)
  }

  liking = try @guess
  if card.reason_against(liking) is none { liking } else { none }
}

pub fn Marks.apply(edit self, stroke: Stroke, liking: Taste) {
  spec was = old self
  claim @guess
    == if stroke == :pick {
      some(liking)
    } else if stroke != :restore and was.guess == liking {
      none
    } else {
      was.guess
    }

  claim @crossed.has(liking)
    == (stroke == :cross_off or (stroke == :drop and was.crossed.has(liking)))
  claim every other: Taste {
    other == liking or @crossed.has(other) == was.crossed.has(other)
  }

  match stroke {
    :pick => @guess = liking
    :drop | :cross_off => if @guess == liking { @guess = none }
    :restore => {}
  }

  if stroke != :drop { @crossed.retain(other => other != liking) }
  if stroke == :cross_off { @crossed.push(liking) }
}
