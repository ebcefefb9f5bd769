// Plays a finished tale forward, beside a list of its scenes.
import icons { Icon }
import ../art/picture { Picture }
import ../film { Beat, Scene }

// The children go above the list of scenes.
pub view Cinema(scenes: [Scene], children: view()) {
  var index = 0
  var beat = Beat.before
  var is_playing = true
  live is_last = @index == scenes.size - 1
  live is_over = @is_last and @beat != :before

  fn advance() {
    match @beat {
      :before => @beat = :during
      :during => @beat = :after
      :after => (@index, @beat) = (@index + 1, Beat.before)
    }

    if @is_over { @is_playing = false }
  }

  fn turn_to(wanted: Int) {
    if 0 <= wanted < scenes.size { (@index, @beat, @is_playing) = (wanted, Beat.during, false) }
    bring_into_view()
  }

  fn play_or_pause() {
    if @is_over { (@index, @beat) = (0, Beat.before) }
    @is_playing = not @is_playing
  }

  task appear { bring_into_view() }

  task play {
    run while @is_playing

    loop {
      await sleep(@beat.length)
      advance()
    }
  }

  scene = scenes[@index]

  <div class="stage cinema" id="film">
    <Picture shot={scene.shot(@beat)} role="img" aria-label={scene.title}/>
    <div class="subtitles">
      <p role="status">
        <strong><time>{scene.time}</time>" {scene.title} "</strong>
        <span class="story">{scene.story}</span>
      </p>
      <div class="controls">
        <button
          class="icon"
          aria-label="Previous scene"
          disabled={@index == 0}
          on.click={turn_to(@index - 1)}
        >
          <Icon name={icons.chevron_left}/>
        </button>
        <button class="primary" on.click={play_or_pause()}>
          if @is_playing { "Pause" } else if @is_over { "Replay" } else { "Play" }
        </button>
        <button
          class="icon"
          aria-label="Next scene"
          disabled={@is_last}
          on.click={turn_to(@index + 1)}
        >
          <Icon name={icons.chevron_right}/>
        </button>
      </div>
    </div>
  </div>
  <section class="panel" aria-labelledby="panel-heading">
    children()
    <SceneList scenes={scenes} current={@index} on.select={turn_to(value)}/>
  </section>
}

// In a small window, the panel is a long way below the film.
fn bring_into_view() { Window.scroll_into_view("film") }

view SceneList(scenes: [Scene], current: Int, on.select: Int) {
  <ol class="scenes">
    for i, scene in scenes key i {
      <li>
        <button
          class="plain scene"
          aria-label="Scene {i + 1}: {scene.title}"
          aria-current={if i == current { "step" }}
          on.click={on.select(i)}
        >
          <Picture shot={scene.during} aria-hidden="true"/>
          <span>{scene.title}</span>
        </button>
      </li>
    }
  </ol>
}
