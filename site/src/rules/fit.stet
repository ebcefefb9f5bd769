// Whether a cause fits with those already chosen, and whether they can still add up to a whole
// night. This only proposes timelines, and tale.stet checks each one before it's used.
import ./events { Event, causes_of }
import ./facts { Fact, Thing }
import ./timeline { is_explained, is_needed, loose_ends }

// Why a cause isn't offered.
pub type Misfit =
  | own_cause
  | two_places(Thing, Event)
  | already_explained(Fact)
  | out_of_order
  | second_mishap
  | dead_end(Event)  // The first choice after which no finished tale could have it.

// Whether the event starts from the fact and leaves it untrue.
fn uses_up(event: Event, fact: Fact) -> Bool { event.needs.has(fact) and event.changes(fact.thing) }

// An event comes before what it causes, and before anything that takes away what it needs.
fn must_precede(first: Event, second: Event) -> Bool {
  first != second and (first.causes(second) or first.needs.any(fact => uses_up(second, fact)))
}

// Whether a chain of links leads from `start`, through the events, back to `start`.
fn closes_loop(events: [Event], start: Event, is_linked: fn(Event, Event) -> Bool) -> Bool {
  var unvisited: List<Event> = copy events, frontier: List<Event> = [start]
  while frontier.pop() is some(event) {
    if is_linked(event, start) { return true }
    next = unvisited.filter(other => is_linked(event, other))
    unvisited.retain(other => not next.has(other))
    frontier.append(next)
  }

  false
}

fn mishap_of(event: Event) -> Fact? { event.needs.first_where(fact => fact.kind == :mishap) }

pub fn needs_another_mishap(event: Event, mishap: Fact) -> Bool {
  event.needs.any(fact => fact.kind == :mishap and fact != mishap)
}

// Whether the two bring about the same fact, use up the same one, or need different mishaps.
fn are_at_odds(first: Event, second: Event) -> Bool {
  first.makes.any(fact => second.makes.has(fact))
    or first.needs.any(fact => uses_up(first, fact) and uses_up(second, fact))
    or first.needs.any(fact => fact.kind == :mishap and needs_another_mishap(second, fact))
}

// A search asks about the same pairs many thousands of times, so the build works out the answers.
const at_odds = Event.all.map(first => Event.all.map(second => are_at_odds(first, second)))
const precedes = Event.all.map(first => Event.all.map(second => must_precede(first, second)))

pub fn is_at_odds(chosen: [Event], cause: Event) -> Bool {
  chosen.any(other => at_odds[Int(cause)][Int(other)])
}

// Whether the cause agrees with the chosen events, without looking any further back.
pub fn fits(chosen: [Event], cause: Event) -> Bool {
  not is_at_odds(chosen, cause)
    and not closes_loop(chosen, cause, (a, b) => precedes[Int(a)][Int(b)])
}

// Returns how the cause contradicts the chosen events, if it doesn't fit.
pub fn clash(chosen: [Event], cause: Event) -> Misfit? {
  if closes_loop(chosen, cause, (a, b) => a.causes(b)) { return :own_cause }
  for fact in cause.needs.filter(need => cause.changes(need.thing)) {
    if chosen.first_where(event => uses_up(event, fact)) is some(other) {
      return :two_places(fact.thing, other)
    }
  }

  for fact in cause.makes {
    if is_explained(chosen, fact) { return :already_explained(fact) }
  }

  if closes_loop(chosen, cause, must_precede) { return :out_of_order }
  mishap = try mishap_of(cause)
  if chosen.filter_map(mishap_of).any(other => other != mishap) { :second_mishap } else { none }
}

// Returns a whole night that includes the chosen events, earliest first, if there is one. They
// must not clash with each other.
pub fn find_whole_night(chosen: [Event]) -> List<Event>? {
  choices = loose_ends(chosen)
    .filter(fact => fact.kind == :odd)
    .map(fact => causes_of(fact).filter(cause => fits(chosen, cause)))

  // Starting with the loose end that has the fewest causes finds a dead end soonest.
  fewest = choices.min_by(causes => causes.size) else return in_time_order(chosen)
  for cause in fewest {
    if find_whole_night(chosen + [cause]) is some(night) { return night }
  }

  none
}

// Whether any finished tale has the chosen events and the cause. A tale has only what it needs, so
// a cause that nothing needs yet has to come with one of its effects.
pub fn can_have(chosen: [Event], cause: Event) -> Bool {
  if not fits(chosen, cause) { return false }
  if cause.makes.any(fact => is_needed(chosen, fact)) {
    return find_whole_night(chosen + [cause]) is not none
  }

  Event.all.any(effect => cause.causes(effect) and can_have(chosen + [cause], effect))
}

// The order is built from the morning backward. Where it's free, what the mishap sets off comes
// first and the piano is kept for last. Otherwise a cause goes right before its effect, so that the
// telling follows one thread at a time.
fn in_time_order(events: [Event]) -> List<Event> {
  var waiting: List<Event> = copy events, later = List<Event>()
  while not waiting.is_empty() {
    ready = waiting.filter(event => not waiting.any(other => must_precede(event, other)))
    latest = ready.min_by(
      event => (
        mishap_of(event) is not none,
        not event.makes.has(:piano_in_palm),
        later.find_where(effect => event.causes(effect)) else -1,
      )
    ) else panic("events that don't clash can be put in order")

    waiting.retain(event => event != latest)
    later.insert(0, latest)
  }

  later
}
