// A herder's card, where the player works their taste out.
import widgets/dialog
import ./card { Card, Evidence }
import ./game
import ./horn
import ./notebook { Answers }
import ./sketch { Sketch }
import ./taste { Feature, Taste }

pub view HerderCard(card: Card, on.close) {
  alp = card.herder.alp

  <dialog.Dialog
    class="herder-card alp-{alp.name}"
    aria-label="{alp.herder}’s card"
    on.close={on.close()}
  >
    <header>
      <h2>{alp.herder}</h2>
      <p>{notebook.describe(card.herder)}</p>
      <button on.click={on.close()}>"Close"</button>
    </header>
    <div class="sides">
      <div class="evidence">
        <section>
          <h3>"Answers"</h3>
          <div class="large"><Answers card={card}/></div>
        </section>
        <section class="lit-calls">
          <h3>"Calls that lit the peak"</h3>
          <Calls calls={card.of_kind(:lit_call)}/>
        </section>
        <section class="unmoved-calls">
          <h3>"Calls that left {alp.herder} unmoved"</h3>
          <Calls calls={card.of_kind(:unmoved_call)}/>
        </section>
      </div>
      <section>
        <h3>"What might {alp.herder} want?"</h3>
        <div class="groups">
          for feature in Feature.all { <Group card={card} feature={feature}/> }
        </div>
      </section>
    </div>
  </dialog.Dialog>
}

view Calls(calls: [Evidence]) {
  if calls.is_empty() {
    <p class="none">"None yet"</p>
  } else {
    <ul class="calls">
      for call in calls key call.number {
        <li>
          <small>"Call {call.number}"</small>
          <span class="sr-only">": {horn.spell(call.phrase)}"</span>
          <Sketch notes={call.phrase}/>
        </li>
      }
    </ul>
  }
}

view Group(card: Card, feature: Feature) {
  is_hinted =
    game.so_far.insight(card.herder.alp) != :nothing and card.herder.taste.feature == feature

  <div class="group" class.hinted={is_hinted}>
    <h4>
      {feature.title}
      if is_hinted { <span>" · hinted"</span> }
    </h4>
    <ul>
      for liking in Taste.all.filter(liking => liking.feature == feature) {
        <li class="taste">{liking.wish}</li>
      }
    </ul>
  </div>
}
