// A herder's card, where the player works their taste out.
import icons { Icon }
import widgets/dialog
import ./card { Card, Evidence }
import ./clues { Answers }
import ./evening { Alp }
import ./game
import ./horn
import ./marking
import ./sketch { Sketch }
import ./taste { Feature, Taste }

pub view HerderCard(card: Card, on.close) {
  alp = card.herder.alp

  <dialog.Dialog
    class="herder-card alp-{alp.name}"
    aria-label="{alp.herder}’s card"
    on.close={on.close()}
  >
    <header>
      <h2>{alp.herder}</h2>
      <p>{clues.describe(card.herder)}</p>
      <button on.click={on.close()}>"Close"</button>
    </header>
    <div class="sides">
      <div class="evidence">
        <section>
          <h3>"Answers"</h3>
          <div class="large"><Answers card={card}/></div>
        </section>
        <section class="lit-calls">
          <h3>"Calls that lit the peak"</h3>
          <Calls calls={card.of_kind(:lit_call)}/>
        </section>
        <section class="unmoved-calls">
          <h3>"Calls that left {alp.herder} unmoved"</h3>
          <Calls calls={card.of_kind(:unmoved_call)}/>
        </section>
      </div>
      <section>
        <h3>"What might {alp.herder} want?"</h3>
        <p class="advice" role="status">{advice(card)}</p>
        <div class="groups">
          for feature in Feature.all { <Group card={card} feature={feature}/> }
        </div>
      </section>
    </div>
  </dialog.Dialog>
}

fn advice(card: Card) -> Text {
  alp = card.herder.alp
  if game.insight(alp) == :taste {
    return "The taste has been revealed, so your marks stay as they are."
  }

  if marking.marks_on(alp).guess is some(liking) and card.reason_against(liking) is not none {
    return "Your guess has been ruled out. Pick another."
  }

  "Press a taste to guess it, or its × to cross it off. A guess is tested once it goes with a call."
}

view Calls(calls: [Evidence]) {
  if calls.is_empty() {
    <p class="none">"None yet"</p>
  } else {
    <ul class="calls">
      for call in calls key call.number {
        <li>
          <small>"Call {call.number}"</small>
          <span class="sr-only">": {horn.spell(call.phrase)}"</span>
          <Sketch notes={call.phrase}/>
        </li>
      }
    </ul>
  }
}

view Group(card: Card, feature: Feature) {
  is_hinted =
    game.so_far.insight(card.herder.alp) != :nothing and card.herder.taste.feature == feature

  <div class="group" class.hinted={is_hinted}>
    <h4>
      {feature.title}
      if is_hinted { <span>" · hinted"</span> }
    </h4>
    <ul>
      for liking in Taste.all.filter(liking => liking.feature == feature) {
        <Choice card={card} liking={liking}/>
      }
    </ul>
  </div>
}

// The buttons are never really disabled, or one that has the focus could lose it.
view Choice(card: Card, liking: Taste) {
  alp = card.herder.alp
  marks = marking.marks_on(alp)
  reason = card.reason_against(liking).map(piece => explain(piece, alp))
  is_guess = reason is none and marks.guess == liking
  is_crossed = reason is none and marks.crossed.has(liking)
  is_fixed = not marking.can_mark(card, liking)

  <li
    class="taste"
    class.guessed={is_guess}
    class.crossed={is_crossed}
    class.ruled-out={reason is not none}
  >
    <button
      class="plain pick"
      aria-label="Guess {liking.wish}"
      aria-description={if is_crossed { "Crossed off" } else { reason }}
      aria-pressed={is_guess}
      aria-disabled={is_fixed}
      on.click={marking.mark(card, if is_guess { :drop } else { :pick }, liking)}
    >
      <Icon
        name={
          if reason is not none {
            icons.ban
          } else if is_guess {
            icons.circle_dot
          } else {
            icons.circle
          }
        }
      />
      <span>
        <span class="wish">{liking.wish}</span>
        if reason is some(words) { <small class="reason">{words}</small> }
      </span>
    </button>
    <button
      class="plain cross"
      aria-label="{if is_crossed { "Restore" } else { "Cross off" }} {liking.wish}"
      aria-disabled={is_fixed}
      on.click={marking.mark(card, if is_crossed { :restore } else { :cross_off }, liking)}
    >
      <Icon name={if is_crossed { icons.undo_2 } else { icons.x }}/>
    </button>
  </li>
}

fn explain(reason: Evidence, alp: Alp) -> Text {
  match reason.kind {
    :answer => "Ruled out by answer {reason.number}, which lacks it"
    :lit_call => "Ruled out by call {reason.number}, which lacks it and lit the peak"
    :unmoved_call => "Ruled out by call {reason.number}, which has it and left {alp.herder} unmoved"
  }
}
