// The panel in which the player picks a loose end, and then its cause.
import icons { Icon }
import ../art/picture { Picture }
import ../art/shot { close_up, illustration }
import ../game
import ../rules/events { Event }
import ../rules/facts { Fact }
import ../words/passages { story, title }
import ../words/remarks { hint_label, objection }

pub view LooseEnds() {
  live unexplained = game.current.unexplained()

  if game.current.choices.is_empty() {
    <h2 id="panel-heading" tabindex="-1">"The morning after the flood"</h2>
    <p class="lead">
      "Santa Seca wakes to a piano in a palm tree and a goat in the mayor’s car. Inés the beekeeper and Bruno the baker, enemies for thirty years, are engaged."
    </p>
    <p class="lead">
      "Pick a fact, and choose what happened just before. Keep going back until it all comes down to "
      <strong>"one small mishap."</strong>
    </p>
  } else {
    <h2 id="panel-heading" tabindex="-1">"Earlier that night…"</h2>
    <p class="lead">"That leaves {@unexplained.size.with_noun("thing", "things")} to explain."</p>
  }
  <ul class="loose-ends">
    for i, fact in @unexplained key fact {
      <li>
        <button class="plain loose-end" aria-label={fact.sentence} on.click={game.pick(fact)}>
          <Picture shot={close_up(fact)} aria-hidden="true"/>
          <span class="sentence">{fact.sentence}</span>
          <span class="pin">"{i + 1}"</span>
        </button>
      </li>
    }
    for fact in game.current.loose_ends().filter(fact => fact.kind == :mishap) {
      <li class="loose-end mishap">
        <Picture shot={close_up(fact)} aria-hidden="true"/>
        <span>
          <span class="sentence">{fact.sentence}</span>
          <small>"That needs no explaining. Now trace the rest back to it."</small>
        </span>
      </li>
    }
  </ul>
}

pub view Causes(fact: Fact) {
  <button class="link back" on.click={game.pick(none)}>
    <Icon name={icons.arrow_left}/>"All loose ends"
  </button>
  <h2 id="panel-heading" tabindex="-1">"{fact.sentence}."</h2>
  <p class="lead">"What happened just before?"</p>
  <ul class="causes">
    for cause in game.offers { <li><Cause cause={cause}/></li> }
  </ul>
  <RuledOut fact={fact}/>
}

view Cause(cause: Event) {
  live also_explained = game.current.explained_by(cause).filter(fact => fact != game.picked)
  live raised = game.current.raised_by(cause)
  live hinted = if game.hint?.cause == cause { game.hint?.mishap } else { none }

  <button
    class="plain cause"
    class.hinted={@hinted is not none}
    id="offer-{cause.name}"
    aria-label={title(cause)}
    aria-describedby="story-{cause.name} effects-{cause.name}"
    on.click={game.choose(cause)}
    on.pointerenter={if not event.touch { game.preview(cause) }}
    on.pointerleave={game.preview(none)}
    on.focus={game.preview(cause)}
    on.blur={game.preview(none)}
  >
    <Picture shot={illustration(cause)} aria-hidden="true"/>
    <strong>{title(cause)}</strong>
    <span class="story" id="story-{cause.name}">{story(cause)}</span>
    <span class="effects" id="effects-{cause.name}">
      if @hinted is some(mishap) { <span class="effect hint">{hint_label(mishap)}</span> }
      for fact in @also_explained {
        <span class="effect clever">"Also explains: {fact.sentence}"</span>
      }
      for fact in @raised {
        if fact.kind == :mishap {
          <span class="effect mishap">"Begins when {fact.sentence}"</span>
        } else {
          <span class="effect raised">"New: {fact.sentence}"</span>
        }
      }
      if @raised.is_empty() { <span class="effect clever">"Nothing new to explain"</span> }
    </span>
  </button>
}

view RuledOut(fact: Fact) {
  live ruled_out = game.current.ruled_out(fact)

  if not @ruled_out.is_empty() {
    <h3>"Ruled out"</h3>
    <ul class="ruled-out">
      for (cause, misfit) in @ruled_out key cause {
        <li><s>{title(cause)}</s>" {objection(misfit)}"</li>
      }
    </ul>
  }
}
