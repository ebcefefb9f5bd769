import icons { Icon }
import widgets/tooltips
import ./art/town { SharedScenery }
import ./game
import ./views/choices { Causes, LooseEnds }
import ./views/stage { Stage }

view Page() {
  <main class="light book">
    <SharedScenery/>
    <Masthead/>
    <Stage/>
    <section class="panel" id="panel" aria-labelledby="panel-heading">
      if game.is_link_broken {
        <p class="alert warning" role="alert">
          "The tale in that link doesn’t hold together, so here’s a fresh morning."
        </p>
      }
      if game.picked is some(fact) { <Causes fact={fact}/> } else { <LooseEnds/> }
    </section>
    <tooltips.Tooltips/>
  </main>
}

view Masthead() {
  live is_fresh = game.current.choices.is_empty()

  <header class="masthead">
    <h1>"How the Piano " <em>"Got There"</em></h1>
    <button class="ghost" disabled={@is_fresh} on.click={game.undo()}>
      <Icon name={icons.undo_2}/>"Undo"
    </button>
    <button class="ghost" disabled={@is_fresh} on.click={game.open([])}>
      <Icon name={icons.sunrise}/>"Start over"
    </button>
  </header>
}
