// For each mishap, the fewest causes that a tale could still be finished in.
import ../art/picture { Picture }
import ../art/shot { close_up }
import ../game
import ../rules/facts { Fact }
import ../rules/records { fewest_causes, mishaps }
import ../rules/tale { Tale }
import ../words/passages { title }
import ../words/remarks { hint_label }

pub view BestStillPossible() {
  <section class="standing" id="standing" aria-labelledby="standing-heading">
    <h3 id="standing-heading">"Best still possible"</h3>
    <Prospects tale={game.current} has_hints={true}/>
    <p class="sr-only" role="status">
      if game.hint is some(hint) { "{hint_label(hint.mishap)}: {title(hint.cause)}" }
    </p>
  </section>
}

pub view Prospects(tale: Tale, has_hints: Bool) {
  <ul class="prospects">
    for mishap in mishaps {
      <Prospect mishap={mishap} best={tale.best_possible(mishap)} has_hint={has_hints}/>
    }
  </ul>
}

view Prospect(mishap: Fact, best: Int?, has_hint: Bool) {
  <li class.out-of-reach={best is none}>
    <Picture shot={close_up(mishap)} role="img" aria-label={mishap.sentence}/>
    <span class="name" aria-hidden="true">{mishap.name}</span>
    if best is some(causes) {
      <span class="best">
        "{causes} causes" if causes == fewest_causes { " ★" }
      </span>
      if has_hint {
        <button class="small" aria-label="Hint: {mishap.sentence}" on.click={game.ask_hint(mishap)}>
          "Hint"
        </button>
      }
    } else {
      <span class="best">"Out of reach"</span>
    }
  </li>
}
