// The large picture while a tale is being built, with a pin on each fact that needs explaining.
// The town shows each thing once, so a fact from later in a thing's night has a frame below it.
import ../art/camera { stage_height, stage_width }
import ../art/marks { mark }
import ../art/picture { Picture }
import ../art/shot { close_up, illustration, later_facts, wound_back }
import ../game
import ../rules/facts { Fact }
import ../words/passages { story }

pub view Stage() {
  live unexplained = game.current.unexplained()
  live later = later_facts(game.current)

  live shown = if game.previewed is some(cause) {
    illustration(cause)
  } else {
    wound_back(game.current)
  }

  live description = if game.previewed is some(cause) {
    "{story(cause)}"
  } else {
    in_town = game.current.loose_ends().filter(fact => not @later.has(fact))
    framed = @later.map(fact => "Later: {fact.sentence}")
    (in_town.map(fact => "{fact.sentence}") + framed).join(". ")
  }

  <div class="stage">
    <div class="town">
      <Picture shot={@shown} role="img" aria-label={@description}/>
      if game.previewed is none {
        for i, fact in @unexplained key fact {
          if @later.has(fact) { continue }
          pose = mark(fact)
          <Pin
            fact={fact}
            number={i + 1}
            data-tip-side="top"
            style.left="{pose.middle() * 100 / stage_width}%"
            style.--top="{pose.top() * 100 / stage_height}%"
          />
        }
      }
    </div>
    if not @later.is_empty() {
      <div class="frames" class.hidden={game.previewed is not none}>
        for i, fact in @unexplained key fact {
          if @later.has(fact) { <Frame fact={fact} number={i + 1}/> }
        }
      </div>
    }
  </div>
}

view Frame(fact: Fact, number: Int) {
  <div class="frame">
    <Picture shot={close_up(fact)} aria-hidden="true"/>
    <span class="when">"Later"</span>
    <Pin fact={fact} number={number} data-tip-side="bottom"/>
  </div>
}

view Pin(fact: Fact, number: Int, ...button) {
  <button
    class="plain pin-button"
    aria-label="Pin {number}: {fact.sentence}"
    aria-pressed={game.picked == fact}
    data-tip={fact.sentence}
    on.click={game.pick(fact)}
    ...
  >
    <span class="pin">"{number}"</span>
  </button>
}
