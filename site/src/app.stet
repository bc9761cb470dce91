// Alphorn Across the Valley: find the one call that pleases every herder.
import icons { Icon }
import storage
import widgets/toasts
import widgets/tooltips
import ./calendar { EveningPicker }
import ./call_panel { CallPanel }
import ./game
import ./harmony { Outcome }
import ./help { HelpButton }
import ./keyboard
import ./notebook { Notebook }
import ./past_calls { PastCalls }
import ./shaping
import ./speaker { Speaker }
import ./synthesizer { Synthesizer }
import ./valley { Valley }

with Speaker = Synthesizer {}

view Page() {
  <main on.keydown={keyboard.blow_by_key(event)} on.keyup={shaping.release(:key(event.code))}>
    <header>
      <h1>"Alphorn " <span>"Across the Valley"</span></h1>
      <p class="aim">
        "Each herder is listening for something different. Find one call that lights every peak."
      </p>
      <EveningPicker/>
      <MuteButton/>
      <HelpButton/>
    </header>
    <Valley/>
    <div class="desk">
      <CallPanel/>
      // The key gives each evening its own Next evening, so a double click can't pass one by.
      if game.triumph is some(triumph) { <Outcome key={game.tonight.number} triumph={triumph}/> }
      <Notebook/>
      <PastCalls/>
    </div>
    <toasts.ToastList/>
    <tooltips.Tooltips/>
  </main>
}

live saved_mute = storage.slot("alphorn-muted", false, shows_notice: false)

view MuteButton() {
  // This is read once, so that another tab can't make this one sound.
  var is_muted = @saved_mute.value

  task open_muted {
    if @is_muted { Speaker.set_muted(true) }
  }

  fn toggle() {
    @is_muted = not @is_muted
    @saved_mute.set(@is_muted)
    Speaker.set_muted(@is_muted)
  }

  <button
    class="ghost icon"
    aria-label="Mute"
    data-tip="Mute"
    aria-pressed={@is_muted}
    on.click={toggle()}
  >
    <Icon name={if @is_muted { icons.volume_x } else { icons.volume_2 }}/>
  </button>
}
