// Plays a finished tale forward, beside a list of its scenes.
import browser
import icons { Icon }
import ../art/picture { Picture }
import ../film { Beat, Scene }
import ../game
import ../scrolling

// The children go above the list of scenes.
pub view Cinema(scenes: [Scene], children: view()) {
  var index = 0
  var beat = Beat.before
  var is_playing = true
  var last_move = ""
  live is_last = @index == scenes.size - 1
  live is_over = @is_last and @beat != :before

  fn advance() {
    match @beat {
      :before => @beat = :during
      :during => @beat = :after
      :after => (@index, @beat) = (@index + 1, Beat.before)
    }

    if @is_over { @is_playing = false }
  }

  fn pause_on(wanted: Int) { (@index, @beat, @is_playing) = (wanted, Beat.during, false) }

  fn turn_to(wanted: Int) {
    if 0 <= wanted < scenes.size { pause_on(wanted) }
    scrolling.show_film()
  }

  // This doesn't scroll to the film, so that the button is still there for the next press.
  fn move_by(step: Int) {
    wanted = @index + step
    @last_move = "“{scenes[@index].title}” is now scene {wanted + 1}."
    game.move_scene(@index, wanted)
    pause_on(wanted)

    // A disabled button loses the focus. On the other button, one press too many would undo a move.
    if not game.can_move_scene(wanted, wanted + step) { scrolling.focus_move_buttons() }
  }

  fn play_or_pause() {
    if @is_over { (@index, @beat) = (0, Beat.before) }
    @is_playing = not @is_playing
  }

  task play {
    run while @is_playing

    loop {
      await sleep(@beat.length)
      advance()
    }
  }

  scene = scenes[@index]

  if @is_playing { <scrolling.ShowFilmAfterRouter/> }
  <div class="stage cinema" id="film" on.mount={scrolling.keep_focus_clear_of(element)}>
    <Picture shot={scene.shot(@beat)} role="img" aria-label={scene.title}/>
    <div class="subtitles">
      <p role="status">
        <strong><time>{scene.time}</time>" {scene.title} "</strong>
        <span class="story">{scene.story}</span>
      </p>
      <div class="controls">
        <button
          class="icon"
          aria-label="Previous scene"
          disabled={@index == 0}
          on.click={turn_to(@index - 1)}
        >
          <Icon name={icons.chevron_left}/>
        </button>
        <button class="primary" on.click={play_or_pause()}>
          if @is_playing { "Pause" } else if @is_over { "Replay" } else { "Play" }
        </button>
        <button
          class="icon"
          aria-label="Next scene"
          disabled={@is_last}
          on.click={turn_to(@index + 1)}
        >
          <Icon name={icons.chevron_right}/>
        </button>
      </div>
    </div>
  </div>
  <section class="panel" aria-labelledby="panel-heading">
    children()
    <Moves current={@index} on.move={move_by(value)}/>
    <p class="sr-only" role="status">{@last_move}</p>
    <SceneList scenes={scenes} current={@index} on.select={turn_to(value)}/>
  </section>
}

view Moves(current: Int, on.move: Int) {
  <div
    class="row moves"
    id="moves"
    role="group"
    aria-label="Move this scene"
    aria-describedby="moves-note"
    tabindex="-1"
  >
    <button disabled={not game.can_move_scene(current, current - 1)} on.click={on.move(-1)}>
      <Icon name={icons.arrow_left}/>"Move earlier"
    </button>
    <button disabled={not game.can_move_scene(current, current + 1)} on.click={on.move(1)}>
      "Move later"<Icon name={icons.arrow_right}/>
    </button>
    <small id="moves-note">"A scene can move as far as the tale still makes sense."</small>
  </div>
}

view SceneList(scenes: [Scene], current: Int, on.select: Int) {
  <ol class="scenes">
    for i, scene in scenes key i {
      <li>
        <button
          class="plain scene"
          aria-label="Scene {i + 1}: {scene.title}"
          aria-current={if i == current { "step" }}
          on.click={on.select(i)}
        >
          <Picture shot={scene.during} aria-hidden="true"/>
          <span>{scene.title}</span>
        </button>
      </li>
    }
  </ol>
}
