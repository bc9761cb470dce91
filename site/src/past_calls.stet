// The evening's calls, with who liked each. These are clues too, and any can be taken up again.
import ./draft { Draft }
import ./game
import ./horn { Phrase }
import ./shaping
import ./sketch { Sketch }

pub view PastCalls() {
  if game.judged_calls.is_empty() { return }
  <section class="panel past">
    <header>
      <h2>"Your calls this evening"</h2><p>"Pick one to put it back on the ladder"</p>
    </header>
    <ol>
      for index, call in game.judged_calls key index { <PastCall call={call} number={index + 1}/> }
    </ol>
  </section>
}

view PastCall(call: Phrase, number: Int) {
  admirers = game.tonight.herders.filter(herder => herder.taste.is_met_by(call))
  is_best = game.best_so_far is some(best) and best.call == number and best.peaks > 0

  <li class.best={is_best}>
    <button
      class="plain tile"
      aria-label="Take up call {number}"
      aria-description={if is_best { "Best so far: {horn.spell(call)}" } else { horn.spell(call) }}
      on.click={shaping.start_from(Draft.from_phrase(call))}
    >
      <Sketch notes={call}/>
    </button>
    <p class="caption">
      <span>"Call {number}"</span>
      if is_best { <strong>"Best so far"</strong> }
    </p>
    <p class="admirers">
      if admirers.is_empty() { "No peak lit" }
      for herder in admirers {
        <span class="alp-{herder.alp.name}">"{herder.alp.herder} "</span>
      }
    </p>
  </li>
}
