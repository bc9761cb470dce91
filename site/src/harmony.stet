// What the player sees on lighting the whole range.
import icons { Icon }
import math { pi }
import ./evening
import ./game
import ./sitting { Star, Triumph }
import ./sketch { Sketch }

// Each herder's note of the closing chord, drawn across the sky as the standing wave that it is.
pub view StandingWaves() {
  <svg class="waves" viewBox="0 -50 1000 100" preserveAspectRatio="none" aria-hidden="true">
    for herder in game.tonight.herders {
      harmonic = herder.alp.chord_note
      <path
        class="alp-{herder.alp.name}"
        d={wave(harmonic)}
        style.animation-duration="{24.0 / F64(harmonic)}s"
      />
    }
  </svg>
}

fn wave(humps: Int) -> Text {
  points = List.filled_by(251, i => {
    height = 40.0 * (pi * F64(humps * i) / 250.0).sin()
    "{4 * i} {height.to_fixed(1)}"
  })

  "M{points.join("L")}"
}

pub view Outcome(triumph: Triumph) {
  <section class="outcome" aria-label="The evening’s outcome">
    <div class="words" role="status">
      <div>
        <h2>"You lit the whole range"</h2>
        <p>{summary(triumph)}</p>
      </div>
      <ul class="stars" aria-label="Stars">
        for star in Star.all {
          is_earned = triumph.earns(star)
          <li class.earned={is_earned}>
            <Icon name={icons.star}/>
            "{if is_earned { "Earned" } else { "Missed" }}: {star.title}"
          </li>
        }
      </ul>
    </div>
    <button
      class="plain hidden-phrase"
      aria-label="Hear the hidden phrase"
      on.click={game.play_hidden_phrase()}
    >
      <Sketch notes={game.tonight.hidden}/>
      <small>"The hidden phrase"</small>
    </button>
    <button
      class="primary"
      on.click={game.go_to(game.tonight.number % evening.summer_evenings + 1)}
    >
      "Next evening"
    </button>
  </section>
}

fn summary(triumph: Triumph) -> Text {
  calls = triumph.calls.with_noun("call", "calls")
  hints = if triumph.hints == 0 { "no hints" } else { triumph.hints.with_noun("hint", "hints") }
  light = if triumph.is_by_daylight() { "before nightfall" } else { "by starlight" }
  "In {calls} and with {hints}, {light}."
}
