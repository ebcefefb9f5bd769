// Lays a tale out as cards joined by string, with each cause to the left of its effects.
import ./rules/events { Event }
import ./rules/facts { Fact, morning }
import ./rules/tale { Tale }

const card_height = 96
const gap_height = 16

pub type Knot = loose_end(Fact) | event(Event) | daybreak

// A slot holds a knot's card, or is a gap through which its string passes between other cards.
// Columns are counted back from the morning, and y is in pixels from the middle line.
pub data Slot { knot: Knot, is_card: Bool, column: Int, y: Int = 0 }

pub data Chain { columns: Int, height: Int, cards: List<Slot>, strings: List<(Slot, Slot)> }

fn Knot.needs(self) -> List<Fact> {
  match self {
    :loose_end(_) => []
    :event(event) => event.needs
    :daybreak => morning
  }
}

fn Knot.leads_to(self, other: Knot) -> Bool {
  match self {
    :loose_end(fact) => other.needs().has(fact)
    :event(event) => other.needs().any(fact => event.makes.has(fact))
    :daybreak => false
  }
}

fn Slot.height(self) -> Int {
  if @is_card { card_height } else { gap_height }
}

fn Slot.is_tied_to(self, next: Slot) -> Bool {
  next.column == @column - 1
    and if next.is_card { @knot.leads_to(next.knot) } else { @knot == next.knot }
}

pub fn lay_out(tale: Tale) -> Chain {
  unplaced = slots_for(tale)
  columns = (unplaced.map(slot => slot.column).max() else 0) + 1
  var slots = List<Slot>(), height = 0
  for column in 0..columns {
    stack = stacked(unplaced.filter(slot => slot.column == column), slots)
    height = max(height, stack.sum(slot => slot.height()))
    slots.append(stack)
  }

  strings = slots.flat_map(from => slots.filter(to => from.is_tied_to(to)).map(to => (from, to)))
  Chain { columns, height, cards: slots.filter(slot => slot.is_card).reversed(), strings }
}

// Working back from the morning means that a knot's effects have their columns before it does.
fn slots_for(tale: Tale) -> List<Slot> {
  events = tale.events.reversed().map(event => Knot.event(event))
  var slots: List<Slot> = [Slot { knot: :daybreak, is_card: true, column: 0 }]
  for knot in events + tale.loose_ends().map(fact => Knot.loose_end(fact)) {
    effects = slots
      .filter(slot => slot.is_card and knot.leads_to(slot.knot))
      .map(slot => slot.column)
      .sorted()
    (nearest, furthest) = (effects[effects.size - 1], effects[0])
    for column in furthest + 1..=nearest + 1 {
      slots.push(Slot { knot, is_card: column > nearest, column })
    }
  }

  slots
}

// Slots are sorted by where their strings go, so that few strings cross.
fn stacked(column: [Slot], placed: [Slot]) -> List<Slot> {
  var stack = column.sorted_by(slot => {
    ends = placed.filter(next => slot.is_tied_to(next))
    ends.sum(next => next.y) / ends.size
  })

  var top = -stack.sum(slot => slot.height()) / 2
  for edit slot in stack {
    slot.y = top + slot.height() / 2
    top += slot.height()
  }

  stack
}
