// Whether a cause fits with those already chosen, and whether they can still add up to a whole
// night.
import ./events { Event, causes_of }
import ./facts { Fact, Thing }
import ./pairs { are_agreed, are_at_odds, is_sorted, must_precede, uses_up }
import ./timeline { is_explained, is_needed, loose_ends, needs_a_cause }
import ./whole_night { has_no_odd_end, is_solution_with }

part proofs/fit

// Why a cause isn't offered.
pub type Misfit =
  | own_cause
  | two_places(Thing, Event)
  | already_explained(Fact)
  | out_of_order
  | second_mishap
  | dead_end(Event)  // The first choice after which no finished tale could have it.

// Whether a chain of links leads from `start`, through the events, back to `start`.
fn closes_loop(events: [Event], start: Event, is_linked: fn(Event, Event) -> Bool) -> Bool {
  claim every night: List<Event> {
    if runs_forward(night, is_linked)
        and night.has(start)
        and every event in events { night.has(event) } {
      not result
    }
  }

  var unvisited: List<Event> = copy events, frontier: List<Event> = [start]
  while frontier.pop() is some(event) {
    invariant every other in unvisited { events.has(other) }
    invariant every night: List<Event> {
      if runs_forward(night, is_linked)
          and night.has(start)
          and every other in events { night.has(other) } {
        every other in frontier {
          night.has(other) and (night.find(start) else 0) <= (night.find(other) else 0)
        }
      }
    }

    if is_linked(event, start) { return true }
    next = unvisited.filter(other => is_linked(event, other))
    unvisited.retain(other => not next.has(other))
    frontier.append(next)
  }

  false
}

fn mishap_of(event: Event) -> Fact? { event.needs.first_where(fact => fact.kind == :mishap) }

// A search asks about the same pairs many thousands of times, so the build works out the answers.
const at_odds_table = Event.all.map(first => Event.all.map(second => are_at_odds(first, second)))

const must_precede_table =
  Event.all.map(first => Event.all.map(second => must_precede(first, second)))

pub fn is_at_odds(chosen: [Event], cause: Event) -> Bool {
  claim every night: List<Event> {
    if is_solution_with(night, chosen) and night.has(cause) and not chosen.has(cause) { not result }
  }

  claim if not result and are_agreed(chosen) { are_agreed(chosen + [cause]) }

  prove every other in chosen {
    at_odds_table[Int(cause)][Int(other)] == are_at_odds(cause, other)
  } by {
    tables_are_right(cause, other)
  }

  prove if are_agreed(chosen) and every other in chosen { not are_at_odds(cause, other) } {
    are_agreed(chosen + [cause])
  } by {
    stay_agreed(chosen, cause)
  }

  chosen.any(other => at_odds_table[Int(cause)][Int(other)])
}

// Whether the cause agrees with the chosen events, without looking any further back.
pub fn fits(chosen: [Event], cause: Event) -> Bool {
  claim every night: List<Event> {
    if is_solution_with(night, chosen) and night.has(cause) and not chosen.has(cause) { result }
  }

  claim if result and are_agreed(chosen) { are_agreed(chosen + [cause]) }

  prove every a: Event {
    every b: Event { must_precede_table[Int(a)][Int(b)] == must_precede(a, b) }
  } by {
    tables_are_right(a, b)
  }

  not is_at_odds(chosen, cause)
    and not closes_loop(chosen, cause, (a, b) => must_precede_table[Int(a)][Int(b)])
}

// Returns how the cause contradicts the chosen events, if it doesn't fit.
pub fn clash(chosen: [Event], cause: Event) -> Misfit? {
  if closes_loop(chosen, cause, (a, b) => a.causes(b)) { return :own_cause }
  for fact in cause.needs.filter(need => cause.changes(need.thing)) {
    if chosen.first_where(event => uses_up(event, fact)) is some(other) {
      return :two_places(fact.thing, other)
    }
  }

  for fact in cause.makes {
    if is_explained(chosen, fact) { return :already_explained(fact) }
  }

  if closes_loop(chosen, cause, must_precede) { return :out_of_order }
  mishap = try mishap_of(cause)
  if chosen.filter_map(mishap_of).any(other => other != mishap) { :second_mishap } else { none }
}

// Returns a whole night that includes the chosen events, earliest first, if there is one. They
// must not clash with each other.
pub fn find_whole_night(chosen: [Event]) -> List<Event>? {
  claim if are_agreed(chosen) and result is some(night) { is_solution_with(night, chosen) }
  claim every night: List<Event> {
    if is_solution_with(night, chosen) { result is not none }
  }

  candidates_by_fact =
    loose_ends(chosen).filter(fact => fact.kind == :odd).map(fact => fitting_causes(chosen, fact))

  // Starting with the loose end that has the fewest causes finds a dead end soonest.
  fewest = candidates_by_fact.min_by(causes => causes.size) else return in_time_order(chosen)
  for at, cause in fewest {
    invariant every night: List<Event> {
      if is_solution_with(night, chosen) {
        every tried in fewest[..at] { not night.has(tried) }
      }
    }

    if find_whole_night(chosen + [cause]) is some(night) { return night }
  }

  none
}

fn fitting_causes(chosen: [Event], fact: Fact) -> List<Event> {
  claim if are_agreed(chosen) {
    every cause in result { are_agreed(chosen + [cause]) }
  }

  claim every night: List<Event> {
    if is_solution_with(night, chosen) and needs_a_cause(chosen, fact) {
      any cause in result { night.has(cause) }
    }
  }

  prove every night: List<Event> {
    if is_solution_with(night, chosen) and needs_a_cause(chosen, fact) {
      any cause in night { cause.makes.has(fact) and not chosen.has(cause) }
    }
  } by {
    has_an_unchosen_cause(night, chosen, fact)
  }

  causes_of(fact).filter(cause => fits(chosen, cause))
}

// Whether any finished tale has the chosen events and the cause. A tale has only what it needs, so
// a cause that nothing needs yet has to come with one of its effects.
pub fn can_have(chosen: [Event], cause: Event) -> Bool {
  if not fits(chosen, cause) { return false }
  if cause.makes.any(fact => is_needed(chosen, fact)) {
    return find_whole_night(chosen + [cause]) is not none
  }

  Event.all.any(effect => cause.causes(effect) and can_have(chosen + [cause], effect))
}

// The order is built from the morning backward. Where it's free, what the mishap sets off comes
// first and the piano is kept for last. Otherwise a cause goes right before its effect, so that the
// telling follows one thread at a time.
pub fn in_time_order(events: [Event]) -> List<Event> {
  claim if are_agreed(events) and has_no_odd_end(events) {
    is_solution_with(result, events)
      and result.size == events.size
      and every event in result { events.has(event) }
  }

  var waiting: List<Event> = copy events, later = List<Event>()
  while not waiting.is_empty() {
    // What's been placed is in order, and none of it has to precede what's waiting.
    invariant is_sorted(later) and later.all_distinct(event => event)
    invariant every event: Event {
      events.has(event) == (waiting.has(event) or later.has(event))
    }

    invariant every event in later {
      every other in waiting { event != other and not must_precede(event, other) }
    }

    ready = waiting.filter(event => not waiting.any(other => must_precede(event, other)))
    latest = ready.min_by(
      event => (
        mishap_of(event) is not none,
        not event.makes.has(:piano_in_palm),
        later.find_where(effect => event.causes(effect)) else -1,
      )
    ) else panic("events that don't clash can be put in order")

    waiting.retain(event => event != latest)
    later.insert(0, latest)
  }

  proof same_events(events, later)
  later
}
