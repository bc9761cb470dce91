// The summer's evenings, to choose from.
import icons { Icon }
import widgets/dialog
import ./evening { summer_evenings }
import ./game
import ./sitting { Star }

pub view EveningPicker() {
  var is_open = false

  <button class="ghost" aria-haspopup="dialog" on.click={@is_open = true}>
    "Evening {game.tonight.number}"<Icon name={icons.chevron_down}/>
  </button>
  if @is_open { <Calendar on.close={@is_open = false}/> }
}

view Calendar(on.close) {
  // An evening that hasn't been won has none, and one that has may have 0.
  live stars = List.filled_by(summer_evenings, index => game.triumph_on(index + 1)?.stars())
  live total = @stars.sum(earned => earned else 0)
  live bests = List.filled_by(summer_evenings, index => game.best_on(index + 1))

  <dialog.Dialog aria-label="Choose an evening" on.close={on.close()}>
    <h2>"A summer on the alp"</h2>
    <p class="muted">
      "Each evening is the same for everyone, so you can challenge a friend to one. Those that you’ve lit are gold. On one that you’ve begun, a figure such as 3/5 means that your best call lit 3 of its 5 peaks."
    </p>
    <p class="total"><Icon name={icons.star}/>"{@total.with_noun("star", "stars")} this summer"</p>
    <div class="evenings">
      for number in 1..=summer_evenings {
        earned = @stars[number - 1]
        is_won = earned is not none
        best = @bests[number - 1]
        <button
          class="plain"
          class.won={is_won}
          class.begun={best is not none}
          aria-label={if is_won { "Go to evening {number}, lit" } else { "Go to evening {number}" }}
          aria-description={
            if best is some(it) {
              "best {it.peaks} of {it.herders} peaks"
            } else {
              earned?.with_noun("star", "stars")
            }
          }
          aria-current={number == game.tonight.number}
          autofocus={number == game.tonight.number}
          on.click={
            game.go_to(number)
            on.close()
          }
        >
          {number}
          if earned is some(count) { <Stars earned={count}/> }
          if best is some(it) { <span class="figure">"{it.peaks}/{it.herders}"</span> }
        </button>
      }
    </div>
    <footer><button on.click={on.close()}>"Close"</button></footer>
  </dialog.Dialog>
}

view Stars(earned: Int) {
  <span class="stars">
    for place in 0..Star.all.size {
      <Icon name={icons.star} class={if place < earned { "earned" } else { "missed" }}/>
    }
  </span>
}
