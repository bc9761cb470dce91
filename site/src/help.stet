// How to play, and every taste that a herder might have.
import icons { Icon }
import widgets/dialog
import widgets/shortcuts
import ./horn
import ./keyboard
import ./taste { Feature, Taste }

pub view HelpButton() {
  var is_open = false

  <button
    class="ghost icon"
    aria-label="How to play"
    data-tip="How to play"
    on.click={@is_open = true}
  >
    <Icon name={icons.circle_question_mark}/>
  </button>
  if @is_open {
    <dialog.Dialog class="help" aria-label="Help" on.close={@is_open = false}>
      <header>
        <h2>"How to play"</h2>
        <button on.click={@is_open = false}>"Close"</button>
      </header>
      <div class="pages">
        <div><Instructions/></div>
        <div><Tastes/></div>
      </div>
    </dialog.Dialog>
  }
}

view Instructions() {
  <p>
    "An alphorn has no valves. It plays only the harmonics of its tube, and each rung of the ladder is one of them: rung 10 is ten times its lowest pitch of {horn.fundamental_hertz} Hz."
  </p>
  <ol>
    <li>
      <b>"Shape a call. "</b>
      "Press a rung, and hold it for a longer note. Drag a note up or down to retune it, or sideways to change its length."
    </li>
    <li>
      <b>"Send it. "</b>"Each herder listens for one thing, and lights a peak if your call has it."
    </li>
    <li>
      <b>"Listen. "</b>
      "Every answer has what its herder likes. What do Vreni’s have in common? You can call again once the last has arrived, or skip ahead."
    </li>
    <li>
      <b>"Please them all at once. "</b>
      "It can always be done. Night falls on your eighth call, but the herders stay up."
    </li>
  </ol>
  <h3>"Cards, guesses and stars"</h3>
  <p>
    <b>"Cards. "</b>
    "Press a herder’s name in “Their answers” to see their answers, your calls and every taste. Cross tastes off and pick one guess, at no cost. Their row says whether the call on the ladder meets it."
  </p>
  <p>
    <b>"Guesses. "</b>
    "Your guesses go with each call that you send, and only those are tested. One is ruled out if an answer lacks it, a lit call lacks it, or an unmoved call has it. One that stands may still be wrong."
  </p>
  <p>
    <b>"Stars. "</b>
    "Earn one for winning before nightfall, one for using no hints, and one for naming every taste, by sending the right guess for each herder with your first winning call."
  </p>
  <h3>"Keys"</h3>
  <p>"The row from A to L blows the notes. Then, on the ladder:"</p>
  <shortcuts.Sheet commands={keyboard.commands}/>
}

view Tastes() {
  <h3>"What a herder might want"</h3>
  <p>"No two herders take theirs from the same group."</p>
  <dl class="tastes">
    for feature in Feature.all {
      <dt>{feature.title}</dt>
      for liking in Taste.all.filter(liking => liking.feature == feature) { <dd>{liking.wish}</dd> }
    }
  </dl>
}
