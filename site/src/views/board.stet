// The chain of causes so far, as cards joined by red string.
import ../art/picture { Picture }
import ../art/shot { Shot, close_up, illustration, tableau }
import ../chain { Chain, Knot, Slot, lay_out }
import ../game
import ../rules/events { Event }
import ../rules/facts { morning }
import ../words/passages { story, title }
import ./cork { Cork }
import ./take_out { TakeOut }

// The strings are drawn in these units, and stretched to however wide the columns are.
const column_width = 100
const label_height = 40

pub view Board() {
  var selected: Event? = none
  live layout = lay_out(game.current)
  live width = @layout.columns * column_width

  // Back and Forward work even while the question is open.
  task forget_selection {
    restart on game.current.choices

    @selected = none
  }

  <section class="board" aria-labelledby="board-heading">
    <h2 id="board-heading">
      "One thing led to another "
      <small>{game.current.events.size.with_noun("cause", "causes")}</small>
    </h2>
    if game.current.events.is_empty() {
      <p>"The causes that you choose will be strung together here, from the morning backward."</p>
    } else {
      <p>"Select a cause to take it out."</p>
      <Cork>
        <div class="chain" style.--columns={@layout.columns} style.height="{@layout.height}px">
          <svg
            class="strings"
            viewBox="0 0 {@width} {@layout.height}"
            preserveAspectRatio="none"
            aria-hidden="true"
          >
            for i, (from, to) in @layout.strings key i { <path d={string(@layout, from, to)}/> }
          </svg>
          for card in @layout.cards key card.knot {
            (x, y) = position(@layout, card)
            <div class="knot" style.left="{F64(x) * 100.0 / F64(@width)}%" style.top="{y}px">
              <Card knot={card.knot} on.select={@selected = value}/>
            </div>
          }
        </div>
      </Cork>
    }
  </section>
  if @selected is some(cause) { <TakeOut cause={cause} on.close={@selected = none}/> }
}

// A card is tied at the middle of its picture, above its label.
fn position(layout: Chain, slot: Slot) -> (Int, Int) {
  x = (layout.columns - slot.column) * column_width - column_width / 2
  y = slot.y + layout.height / 2
  (x, if slot.is_card { y - label_height / 2 } else { y })
}

// A string bends only between two columns, so it never passes behind another card.
fn string(layout: Chain, from: Slot, to: Slot) -> Text {
  (x, y) = position(layout, from)
  drop = position(layout, to).1 - y
  "M{x} {y}h38c18 0 6 {drop} 24 {drop}h38"
}

view Card(knot: Knot, on.select: Event) {
  match knot {
    :daybreak => <Snapshot shot={tableau(morning)} label="Morning"/>
    :event(cause) => <button
      class="plain"
      aria-label="Take out: {title(cause)}"
      aria-haspopup="dialog"
      data-tip={story(cause)}
      on.click={on.select(cause)}
    >
      <Snapshot shot={illustration(cause)} label={title(cause)}/>
    </button>
    :loose_end(fact) if fact.kind == :mishap => <div class="origin">
      <Snapshot shot={close_up(fact)} label={fact.sentence}/>
    </div>
    :loose_end(fact) => <button
      class="plain unexplained"
      aria-label="Explain: {fact.sentence}"
      on.click={game.pick(fact)}
    >
      <Snapshot shot={close_up(fact)} label={fact.sentence}/>
      <span class="pin">"?"</span>
    </button>
  }
}

view Snapshot(shot: Shot, label: Str) {
  <Picture shot={shot} aria-hidden="true"/>
  <span class="label">{label}</span>
}
