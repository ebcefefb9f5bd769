import icons { Icon }
import widgets/toasts
import widgets/tooltips
import ./art/town { SharedScenery }
import ./film { scenes_of }
import ./game
import ./scrolling
import ./views/album { Album }
import ./views/board { Board }
import ./views/choices { Causes, LooseEnds }
import ./views/cinema { Cinema }
import ./views/prospects { BestStillPossible }
import ./views/stage { Stage }
import ./views/verdict { Verdict }

// Only choosing a cause saves anything, so watching a tale from a link can't change the album.
claim never uses Storage.set except [game.choose]

view Page() {
  live scenes = scenes_of(game.filmed_tale)

  <main
    class="light book"
    on.focusin={scrolling.show_focused_button()}
    on.focusout={scrolling.note_focus_leaving()}
  >
    <SharedScenery/>
    <Masthead/>
    if @scenes is some(scenes) {
      <Cinema key={game.film_key} scenes={scenes}>
        <Verdict/>
      </Cinema>
    } else {
      <Inquiry/>
    }
    <Board/>
    <toasts.ToastList/>
    <tooltips.Tooltips/>
  </main>
}

view Inquiry() {
  <Stage/>
  <section class="panel" aria-labelledby="panel-heading">
    if game.is_link_broken {
      <p class="alert warning" role="alert">
        "The tale in that link doesn’t hold together, so here’s a fresh morning."
      </p>
    }
    <BestStillPossible/>
    if game.picked is some(fact) { <Causes fact={fact}/> } else { <LooseEnds/> }
  </section>
}

view Masthead() {
  <header class="masthead">
    <h1>"How the Piano " <em>"Got There"</em></h1>
    <button class="ghost" disabled={not game.can_undo} on.click={game.undo()}>
      <Icon name={icons.undo_2}/>"Undo"
    </button>
    <button class="ghost" disabled={game.current.choices.is_empty()} on.click={game.open([])}>
      <Icon name={icons.sunrise}/>"Start over"
    </button>
    <Album/>
  </header>
}
