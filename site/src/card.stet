// What the player has heard from one herder.
import ./evening { Evening, Herder }
import ./horn { Phrase }
import ./repertoire
import ./sitting { Sitting }

pub type Kind = lit_call | unmoved_call | answer

// Calls and answers are each numbered from 1.
pub data Evidence { kind: Kind, number: Int, phrase: Phrase }

// The evidence is in the order that it came, with a call before its answer.
pub type Card { pub readonly herder: Herder, pub readonly evidence: List<Evidence> }

// The latest call is left out while this herder's answer to it is awaited.
pub fn Card.new(tonight: Evening, herder: Herder, so_far: Sitting, is_awaited: Bool) -> Card {
  answers = repertoire.answers_of(herder, tonight)
  var evidence = List<Evidence>(), given = 0
  for index, call in so_far.calls {
    if is_awaited and index == so_far.calls.size - 1 { break }
    kind: Kind = if herder.taste.is_met_by(call) { :lit_call } else { :unmoved_call }
    evidence.push(Evidence { kind, number: index + 1, phrase: call })
    if given < answers.size and not tonight.is_won_by(call) {
      evidence.push(Evidence { kind: :answer, number: given + 1, phrase: answers[given] })
      given += 1
    }
  }

  Card { herder, evidence }
}

pub fn Card.of_kind(self, kind: Kind) -> List<Evidence> {
  @evidence.filter(piece => piece.kind == kind)
}
