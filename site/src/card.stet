// What the player has heard from one herder, and which of their guesses it rules out.
import ./evening { Evening, Herder }
import ./horn { Phrase }
import ./repertoire
import ./sitting { Sitting }
import ./taste { Taste }

pub type Kind = lit_call | unmoved_call | answer

// Calls and answers are each numbered from 1.
pub data Evidence { kind: Kind, number: Int, phrase: Phrase }

fn Evidence.contradicts(self, liking: Taste) -> Bool {
  liking.is_met_by(@phrase) == (@kind == :unmoved_call)
}

pub type Card {
  pub readonly herder: Herder,
  // This is in the order that it came, with a call before its answer.
  pub readonly evidence: List<Evidence>,
  // The tastes that have gone with a call, as this herder's guess.
  pub readonly tried: List<Taste>,
}
  claim every piece in @evidence { allows(piece, @herder.taste) }

// An answer and a lit call have the herder's taste, and an unmoved call lacks it.
spec fn allows(piece: Evidence, liking: Taste) -> Bool {
  match piece.kind {
    :answer | :lit_call => liking.is_met_by(piece.phrase)
    :unmoved_call => not liking.is_met_by(piece.phrase)
  }
}

// The latest call is left out while this herder's answer to it is awaited.
pub fn Card.new(tonight: Evening, herder: Herder, so_far: Sitting, is_awaited: Bool) -> Card {
  spec answered = if is_awaited { max(so_far.calls.size - 1, 0) } else { so_far.calls.size }
  spec misses = so_far.calls[..answered].count(call => not tonight.is_won_by(call))
  spec heard = repertoire.answers_of(herder, tonight)[..min(misses, 4)]
  claim result.herder == herder
  claim has_only(result.evidence, so_far.calls[..answered], heard)
  claim has_all(result.evidence, answered, heard.size)
  claim every liking: Taste {
    result.tried.has(liking)
      == any guess in so_far.sent() { guess.alp == herder.alp and guess.taste == liking }
  }

  answers = repertoire.answers_of(herder, tonight)
  var evidence = List<Evidence>(), given = 0
  for index, call in so_far.calls {
    invariant given == min(so_far.calls[..index].count(it => not tonight.is_won_by(it)), 4)
    invariant has_all(evidence, index, given)

    if is_awaited and index == so_far.calls.size - 1 { break }
    kind: Kind = if herder.taste.is_met_by(call) { :lit_call } else { :unmoved_call }
    evidence.push(Evidence { kind, number: index + 1, phrase: call })
    if given < answers.size and not tonight.is_won_by(call) {
      evidence.push(Evidence { kind: :answer, number: given + 1, phrase: answers[given] })
      given += 1
    }
  }

  tried = Taste.all.filter(
    liking => so_far.sent().any(guess => guess.alp == herder.alp and guess.taste == liking)
  )
  Card { herder, evidence, tried }
}

// A card gives away nothing that the player hasn't heard.
spec fn has_only(evidence: [Evidence], calls: [Phrase], answers: [Phrase]) -> Bool {
  every piece in evidence {
    if piece.kind == :answer {
      1 <= piece.number <= answers.size and piece.phrase == answers[piece.number - 1]
    } else {
      1 <= piece.number <= calls.size and piece.phrase == calls[piece.number - 1]
    }
  }
}

spec fn has_all(evidence: [Evidence], calls: Int, answers: Int) -> Bool {
  (every number in 1..=calls {
    any piece in evidence { piece.kind != :answer and piece.number == number }
  })
    and every number in 1..=answers {
      any piece in evidence { piece.kind == :answer and piece.number == number }
    }
}

// The earliest evidence that rules a taste out, if any does.
pub fn Card.reason_against(self, liking: Taste) -> Evidence? {
  claim (result is not none)
    == (@tried.has(liking) and any piece in @evidence { not allows(piece, liking) })
  claim if result is some(reason) {
    any at in 0..@evidence.size {
      @evidence[at] == reason
        and not allows(reason, liking)
        and every earlier in @evidence[..at] { allows(earlier, liking) }
    }
  }

  // The player is never led away from the truth.
  claim if liking == @herder.taste { result is none }

  if not @tried.has(liking) { return none }
  @evidence.first_where(piece => piece.contradicts(liking))
}

pub fn Card.of_kind(self, kind: Kind) -> List<Evidence> {
  @evidence.filter(piece => piece.kind == kind)
}
