// The summer's evenings, to choose from.
import icons { Icon }
import widgets/dialog
import ./evening { summer_evenings }
import ./game

pub view EveningPicker() {
  var is_open = false

  <button class="ghost" aria-haspopup="dialog" on.click={@is_open = true}>
    "Evening {game.tonight.number}"<Icon name={icons.chevron_down}/>
  </button>
  if @is_open { <Calendar on.close={@is_open = false}/> }
}

view Calendar(on.close) {
  <dialog.Dialog aria-label="Choose an evening" on.close={on.close()}>
    <h2>"A summer on the alp"</h2>
    <p class="muted">
      "Each evening is the same for everyone, so you can challenge a friend to one. Those that you’ve lit are gold."
    </p>
    <div class="evenings">
      for number in 1..=summer_evenings {
        is_won = game.is_won(number)
        <button
          class="plain"
          class.won={is_won}
          aria-label={if is_won { "Go to evening {number}, lit" } else { "Go to evening {number}" }}
          aria-current={number == game.tonight.number}
          autofocus={number == game.tonight.number}
          on.click={
            game.go_to(number)
            on.close()
          }
        >
          {number}
        </button>
      }
    </div>
    <footer><button on.click={on.close()}>"Close"</button></footer>
  </dialog.Dialog>
}
