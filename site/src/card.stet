// What the player has heard from one herder, and which of their guesses it rules out.
import ./evening { Evening, Herder }
import ./horn { Phrase }
import ./repertoire
import ./sitting { Sitting }
import ./taste { Taste }

pub type Kind = lit_call | unmoved_call | answer

// Calls and answers are each numbered from 1.
pub data Evidence { kind: Kind, number: Int, phrase: Phrase }

fn Evidence.contradicts(self, liking: Taste) -> Bool {
  liking.is_met_by(@phrase) == (@kind == :unmoved_call)
}

pub type Card {
  pub readonly herder: Herder,
  // This is in the order that it came, with a call before its answer.
  pub readonly evidence: List<Evidence>,
  // The tastes that have gone with a call, as this herder's guess.
  pub readonly tried: List<Taste>,
}

// The latest call is left out while this herder's answer to it is awaited.
pub fn Card.new(tonight: Evening, herder: Herder, so_far: Sitting, is_awaited: Bool) -> Card {
  answers = repertoire.answers_of(herder, tonight)
  var evidence = List<Evidence>(), given = 0
  for index, call in so_far.calls {
    if is_awaited and index == so_far.calls.size - 1 { break }
    kind: Kind = if herder.taste.is_met_by(call) { :lit_call } else { :unmoved_call }
    evidence.push(Evidence { kind, number: index + 1, phrase: call })
    if given < answers.size and not tonight.is_won_by(call) {
      evidence.push(Evidence { kind: :answer, number: given + 1, phrase: answers[given] })
      given += 1
    }
  }

  tried = Taste.all.filter(
    liking => so_far.sent().any(guess => guess.alp == herder.alp and guess.taste == liking)
  )
  Card { herder, evidence, tried }
}

// The earliest evidence that rules a taste out, if any does.
pub fn Card.reason_against(self, liking: Taste) -> Evidence? {
  if not @tried.has(liking) { return none }
  @evidence.first_where(piece => piece.contradicts(liking))
}

pub fn Card.of_kind(self, kind: Kind) -> List<Evidence> {
  @evidence.filter(piece => piece.kind == kind)
}
