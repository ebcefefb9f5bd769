// How a finished tale measures up, and the album of the player's best.
import browser
import icons { Icon }
import router
import widgets/dialog
import widgets/toasts
import ../art/picture { Picture }
import ../art/shot { close_up }
import ../game
import ../rules/facts { Fact }
import ../rules/records { fewest_causes, mishaps }
import ../words/remarks { verdict }

pub view Verdict() {
  <h2 id="panel-heading" tabindex="-1">"So that’s what happened."</h2>
  <p class="lead verdict">{verdict(game.current.choices.size)}</p>
  <div class="row">
    <button on.click={game.open([])}>"Explain it another way"</button>
    <button on.click={copy_link()}><Icon name={icons.link}/>"Copy link"</button>
  </div>
}

action copy_link() {
  skip if running

  // After many quick moves, the address bar is a moment behind the router.
  if await Clipboard.write(window.origin + router.url) {
    toasts.show("Copied. The link plays this tale.", kind: :success)
  } else {
    toasts.show(
      "This browser wouldn’t copy it, but the link is in the address bar.",
      kind: :warning,
    )
  }
}

pub view Album() {
  var is_open = false
  live found = mishaps.count(mishap => game.best.of(mishap) is not none)

  <button class="ghost" on.click={@is_open = true}>
    <Icon name={icons.book_open}/>"Album {@found}/{mishaps.size}"
  </button>
  if @is_open {
    <dialog.Dialog class="album" aria-labelledby="album-heading" on.close={@is_open = false}>
      <h2 id="album-heading">"The album of small mishaps"</h2>
      <p>
        "Any one of these can explain the whole morning in {fewest_causes} causes. Your shortest tale for each is kept here."
      </p>
      <ul>
        for mishap in mishaps { <Entry mishap={mishap} on.watch={@is_open = false}/> }
      </ul>
      <footer><button on.click={@is_open = false}>"Close"</button></footer>
    </dialog.Dialog>
  }
}

view Entry(mishap: Fact, on.watch) {
  live best = game.best.of(mishap)

  <li class.untold={@best is none}>
    <Picture shot={close_up(mishap)} aria-hidden="true"/>
    <span class="sentence">{mishap.sentence}</span>
    if @best is some(record) {
      <span class="score">
        "{record.choices.size} causes" if record.choices.size == fewest_causes { " ★" }
      </span>
      <button
        class="link"
        aria-label="Watch: {mishap.sentence}"
        on.click={
          game.open(record.choices)
          on.watch()
        }
      >
        "Watch"
      </button>
    } else {
      <span class="score">"Not yet told"</span>
    }
  </li>
}
