// The calls that a herder answers with. They're the player's clues, so each is chosen to have as
// little as it can in common with those before it, apart from the herder's taste.
import random { Rng }
import ./composer { compose }
import ./evening { Evening, Herder }
import ./horn { Phrase }
import ./taste { Taste }

pub const answer_count = 4

const auditions = 10

pub fn answers_of(herder: Herder, tonight: Evening) -> List<Phrase> {
  claim result.size == answer_count
  claim every answer in result { herder.taste.is_met_by(answer) }
  claim every later in 0..result.size { not result[..later].has(result[later]) }

  // Nobody can win just by copying a clue.
  claim every answer in result { not tonight.is_won_by(answer) }

  var rng = random.stream(tonight.number, Int(herder.alp))
  var suspects = Taste.all.filter(liking => liking != herder.taste)
  var answers = List<Phrase>()
  while answers.size < answer_count {
    answer = clearest_example(edit rng, herder.taste, tonight, suspects)
    if answers.has(answer) { continue }
    suspects.retain(suspect => suspect.is_met_by(answer))
    answers.push(answer)
  }

  answers
}

// The suspects are the other tastes that would explain all the answers so far.
fn clearest_example(edit rng: Rng, liking: Taste, tonight: Evening, suspects: [Taste]) -> Phrase {
  claim liking.is_met_by(result) and not tonight.is_won_by(result)

  examples = List.filled_by(auditions, _ => example(edit rng, liking, tonight))
  examples.min_by(phrase => suspects.count(suspect => suspect.is_met_by(phrase)))
    else panic("there were auditions")
}

fn example(edit rng: Rng, liking: Taste, tonight: Evening) -> Phrase {
  loop {
    phrase = compose(edit rng)
    if liking.is_met_by(phrase) and not tonight.is_won_by(phrase) { return phrase }
  }
}
