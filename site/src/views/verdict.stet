// How a finished tale measures up, and what can be done with it next.
import browser
import icons { Icon }
import router
import widgets/toasts
import ../game
import ../words/remarks { verdict }

pub view Verdict() {
  <h2 id="panel-heading" tabindex="-1">"So that’s what happened."</h2>
  <p class="lead verdict">{verdict(game.current.choices.size)}</p>
  <div class="row">
    <button on.click={game.open([])}>"Explain it another way"</button>
    <button on.click={copy_link()}><Icon name={icons.link}/>"Copy link"</button>
  </div>
}

action copy_link() {
  skip if running

  // After many quick moves, the address bar is a moment behind the router.
  if await Clipboard.write(window.origin + router.url) {
    toasts.show("Copied. The link plays this tale.", kind: :success)
  } else {
    toasts.show(
      "This browser wouldn’t copy it, but the link is in the address bar.",
      kind: :warning,
    )
  }
}
