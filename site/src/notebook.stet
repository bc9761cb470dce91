// Each herder's verdict on the latest call, and the answers that they've given so far.
import browser
import icons { Icon }
import ./aim
import ./card { Card }
import ./clues { Answers }
import ./evening { Alp, Herder }
import ./game
import ./herder_card { HerderCard }
import ./marking
import ./shaping
import ./taste { Taste }

pub view Notebook() {
  <section class="panel">
    <header class="steady">
      <h2>"Their answers"</h2>
      <p class="progress" role="status">{progress()}</p>
    </header>
    <ul>
      for herder in game.tonight.herders { <Entry herder={herder}/> }
    </ul>
  </section>
}

fn progress() -> Text {
  if game.so_far.calls.is_empty() {
    return "Send any call, and they’ll answer with what they like"
  }

  if not game.is_heard_by_all { return "Your call is crossing the valley…" }
  "{game.lit.size} of {game.tonight.herders.size} peaks lit"
}

view Entry(herder: Herder) {
  var is_open = false
  live card = game.card_of(herder)

  alp = herder.alp
  insight = game.insight(alp)

  <li class="entry alp-{alp.name}" class.pleased={game.lit.has(alp)}>
    <div class="who">
      <h3>
        <button
          class="plain name"
          aria-label="{alp.herder}’s card"
          aria-haspopup="dialog"
          data-tip="Open {alp.herder}’s card"
          on.click={@is_open = true}
        >
          {alp.herder}
        </button>
      </h3>
      <Verdict herder={herder}/>
      if game.triumph is some(won) {
        naming = game.so_far.naming(won.calls, herder)
        <span class="naming naming-{naming.name}">"guess {naming.name}"</span>
      } else if not game.so_far.calls.is_empty() and insight != :taste {
        <HintButton alp={alp} is_first={insight == :nothing}/>
      }
      <Thinking card={@card}/>
    </div>
    <div class="answers"><Answers card={@card}/></div>
    if @is_open { <HerderCard card={@card} on.close={@is_open = false}/> }
  </li>
}

// What the player knows and guesses of a taste, and whether the call on the ladder meets it.
view Thinking(card: Card) {
  herder = card.herder
  insight = game.insight(herder.alp)
  marks = marking.marks_on(herder.alp)
  standing = marks.standing_guess(card)

  <div class="thinking" class.revealed={insight == :taste}>
    <div aria-live="polite">
      // A guess takes the place of the herder's distance, which is on their card too.
      if insight != :nothing or marks.guess is none {
        <p class="about">{clues.describe(herder)}</p>
      }
      if game.triumph is none and marks.guess is some(liking) {
        <p class="guess" class.fallen={standing is none}>
          "{if standing is none { "Ruled out" } else { "Guess" }}: {liking.wish}"
        </p>
      }
    </div>
    if insight == :taste {
      <Check liking={herder.taste}/>
    } else if standing is some(liking) {
      <Check liking={liking}/>
    }
  </div>
}

view Check(liking: Taste) {
  is_met = liking.is_met_by(shaping.call.phrase() else return)

  <p
    class="check"
    class.met={is_met}
    data-tip="Whether the call on the ladder has it"
    on.mount={aim.keep_taps(element)}
  >
    if is_met { "met" } else { "unmet" }
    <span class="sr-only">" on the ladder"</span>
  </p>
}

// A stray press would cost a star, or give the whole taste away.
view HintButton(alp: Alp, is_first: Bool) {
  <aim.CarefulButton
    class="link hint"
    aria-label={if is_first { "Hint about {alp.herder}" } else { "Reveal {alp.herder}’s taste" }}
    on.press={game.take_hint(alp)}
  >
    if is_first { "Hint" } else { "Reveal" }
  </aim.CarefulButton>
}

view Verdict(herder: Herder) {
  reply = game.latest?.reply_from(herder.alp) else return

  <span class="verdict">
    if game.lit.has(herder.alp) {
      <Icon name={icons.flame}/>"lit"
    } else if game.now < reply.heard_at {
      "listening…"
    } else {
      "unmoved"
    }
  </span>
}
