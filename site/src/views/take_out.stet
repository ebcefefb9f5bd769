// Shows what taking a cause out would do, and asks whether to go ahead.
import widgets/dialog
import ../art/picture { Picture }
import ../art/shot { illustration }
import ../game
import ../rules/events { Event }
import ../words/passages { story, title }
import ./prospects { Prospects }

pub view TakeOut(cause: Event, on.close) {
  live shorter = game.current.without(cause)
  live also_gone =
    game.current.choices.filter(other => other != cause and not @shorter.choices.has(other))

  <dialog.Dialog
    class="take-out"
    aria-labelledby="take-out-heading"
    aria-describedby="take-out-outcome"
    on.close={on.close()}
  >
    <h2 id="take-out-heading">"Take out “{title(cause)}”?"</h2>
    <div class="passage">
      <Picture shot={illustration(cause)} aria-hidden="true"/>
      <span class="story">{story(cause)}</span>
    </div>
    <div id="take-out-outcome">
      if @also_gone.is_empty() {
        <h3>"Nothing else would go."</h3>
      } else {
        <h3>"This would go too:"</h3>
        <ul class="also-gone">
          for other in @also_gone { <li>{title(other)}</li> }
        </ul>
      }
      <h3>"The best still possible would be:"</h3>
      <Prospects tale={@shorter} has_hints={false}/>
    </div>
    <footer>
      <button autofocus on.click={on.close()}>"Keep it"</button>
      <button
        class="primary"
        on.click={
          on.close()
          game.take_out(cause)
        }
      >
        "Take it out"
      </button>
    </footer>
  </dialog.Dialog>
}
