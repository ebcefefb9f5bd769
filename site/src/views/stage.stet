// The large picture while a tale is being built, with a pin on each fact that needs explaining.
import ../art/camera { stage_height, stage_width }
import ../art/marks { mark }
import ../art/picture { Picture }
import ../art/shot { illustration, wound_back }
import ../game
import ../rules/facts { Fact }
import ../words/passages { story }

pub view Stage() {
  live shown = if game.previewed is some(cause) {
    illustration(cause)
  } else {
    wound_back(game.current)
  }

  live description = if game.previewed is some(cause) {
    "{story(cause)}"
  } else {
    game.current.loose_ends().map(fact => fact.sentence).join(". ")
  }

  <div class="stage">
    <Picture shot={@shown} role="img" aria-label={@description}/>
    if game.previewed is none {
      for i, fact in game.current.unexplained() key fact { <Pin fact={fact} number={i + 1}/> }
    }
  </div>
}

view Pin(fact: Fact, number: Int) {
  pose = mark(fact)

  <button
    class="plain pin-button"
    aria-label="Pin {number}: {fact.sentence}"
    aria-pressed={game.picked == fact}
    data-tip={fact.sentence}
    data-tip-side="top"
    style.left="{pose.middle() * 100 / stage_width}%"
    style.top="{pose.top() * 100 / stage_height}%"
    on.click={game.pick(fact)}
  >
    <span class="pin">"{number}"</span>
  </button>
}
