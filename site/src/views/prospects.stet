// For each mishap, the fewest causes that a tale could still be finished in.
import ../art/picture { Picture }
import ../art/shot { close_up }
import ../game
import ../rules/facts { Fact }
import ../rules/records { fewest_causes, mishaps }
import ../rules/tale { Tale }

pub view BestStillPossible() {
  <section class="standing" aria-labelledby="standing-heading">
    <h3 id="standing-heading">"Best still possible"</h3>
    <Prospects tale={game.current}/>
  </section>
}

pub view Prospects(tale: Tale) {
  <ul class="prospects">
    for mishap in mishaps {
      <Prospect mishap={mishap} best={tale.best_possible(mishap)}/>
    }
  </ul>
}

view Prospect(mishap: Fact, best: Int?) {
  <li class.out-of-reach={best is none}>
    <Picture shot={close_up(mishap)} role="img" aria-label={mishap.sentence}/>
    <span class="name" aria-hidden="true">{mishap.name}</span>
    if best is some(causes) {
      <span class="best">
        "{causes} causes" if causes == fewest_causes { " ★" }
      </span>
    } else {
      <span class="best">"Out of reach"</span>
    }
  </li>
}
