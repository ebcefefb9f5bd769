// Telling the same events in another order.
part of tale

// Returns the same tale with its events in the given order, or none if it can't be told that way.
pub fn Tale.reordered(self, order: [Event]) -> Tale? {
  claim (result is not none) == (is_permutation(order, @events) and makes_sense(order))
  claim if result is some(other) {
    other.events == order and other.choices == @choices and other.mishap() == @mishap()
  }

  proof same_in_any_order(@events, order)
  has_each_once = order.size == @events.size and @events.all(event => order.has(event))
  if not (has_each_once and makes_sense(order)) { return none }
  proof is_rearranged(@events, order)
  Tale { ..self, events: order }
}

// Returns the tale once the events at two places have changed over. It's none if either place has
// no event, or if the night would no longer make sense.
pub fn Tale.swapped(self, from: Int, to: Int) -> Tale? {
  spec are_events = 0 <= from < @events.size and 0 <= to < @events.size
  claim (result is not none) == (are_events and makes_sense(@events.swapped(from, to)))
  claim if result is some(other) { other.events == @events.swapped(from, to) }

  // No event is added, dropped or repeated, and it's still the same tale.
  claim if result is some(other) {
    is_permutation(other.events, @events)
      and other.choices == @choices
      and other.mishap() == @mishap()
  }

  if not (0 <= from < @events.size and 0 <= to < @events.size) { return none }
  var order = copy @events
  order.swap(from, to)
  @reordered(order)
}
