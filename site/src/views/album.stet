// The album of the player's shortest tales.
import icons { Icon }
import widgets/dialog
import ../art/picture { Picture }
import ../art/shot { close_up }
import ../game
import ../rules/facts { Fact }
import ../rules/records { fewest_causes, mishaps }

pub view Album() {
  var is_open = false
  live found = mishaps.count(mishap => game.best.of(mishap) is not none)

  <button class="ghost" on.click={@is_open = true}>
    <Icon name={icons.book_open}/>"Album {@found}/{mishaps.size}"
  </button>
  if @is_open {
    <dialog.Dialog class="album" aria-labelledby="album-heading" on.close={@is_open = false}>
      <h2 id="album-heading">"The album of small mishaps"</h2>
      <p>
        "Any one of these can explain the whole morning in {fewest_causes} causes. Your shortest tale for each is kept here."
      </p>
      <ul>
        for mishap in mishaps { <Entry mishap={mishap} on.watch={@is_open = false}/> }
      </ul>
      <footer><button on.click={@is_open = false}>"Close"</button></footer>
    </dialog.Dialog>
  }
}

view Entry(mishap: Fact, on.watch) {
  live best = game.best.of(mishap)

  <li class.untold={@best is none}>
    <Picture shot={close_up(mishap)} aria-hidden="true"/>
    <span class="sentence">{mishap.sentence}</span>
    if @best is some(record) {
      <span class="score">
        "{record.choices.size} causes" if record.choices.size == fewest_causes { " ★" }
      </span>
      <button
        class="link"
        aria-label="Watch: {mishap.sentence}"
        on.click={
          game.open(record.choices)
          on.watch()
        }
      >
        "Watch"
      </button>
    } else {
      <span class="score">"Not yet told"</span>
    }
  </li>
}
