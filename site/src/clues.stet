// What a herder has given away, as both their row and their card show it.
import ./card { Card }
import ./evening { Herder }
import ./game
import ./horn
import ./repertoire
import ./sketch { Sketch }

pub fn describe(herder: Herder) -> Text {
  match game.insight(herder.alp) {
    :nothing => "{herder.alp.peak}, {herder.alp.meters.with_commas()} m away"
    :feature => "Listens to {herder.taste.feature.clue}"
    :taste => "Wants {herder.taste.wish}"
  }
}

pub view Answers(card: Card) {
  (alp, answers) = (card.herder.alp, card.of_kind(:answer))

  for answer in answers key answer.number {
    <Answer
      study={game.Study { from: alp, phrase: answer.phrase }}
      label="{alp.herder}’s answer {answer.number}"
    />
  }
  for _ in answers.size..repertoire.answer_count { <div class="unheard"></div> }
}

view Answer(study: game.Study, label: Str) {
  <button
    class="plain tile"
    aria-label={label}
    aria-description={horn.spell(study.phrase)}
    aria-current={game.studied == study}
    data-tip="Hear it, and trace it on the ladder"
    on.click={game.study(study)}
  >
    <Sketch notes={study.phrase}/>
  </button>
}
