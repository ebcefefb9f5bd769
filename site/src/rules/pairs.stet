// How one event bears on another. The searches go by these, and never play a night out.
import ./events { Event }
import ./facts { Fact }

// Whether the event starts from the fact and leaves it untrue.
pub fn uses_up(event: Event, fact: Fact) -> Bool {
  event.needs.has(fact) and event.changes(fact.thing)
}

// An event comes before what it causes, and before anything that takes away what it needs.
pub fn must_precede(first: Event, second: Event) -> Bool {
  first != second and (first.causes(second) or first.needs.any(fact => uses_up(second, fact)))
}

pub fn needs_another_mishap(event: Event, mishap: Fact) -> Bool {
  event.needs.any(fact => fact.kind == :mishap and fact != mishap)
}

// Whether the two bring about the same fact, use up the same one, or need different mishaps.
pub fn are_at_odds(first: Event, second: Event) -> Bool {
  first.makes.any(fact => second.makes.has(fact))
    or first.needs.any(fact => uses_up(first, fact) and uses_up(second, fact))
    or first.needs.any(fact => fact.kind == :mishap and needs_another_mishap(second, fact))
}

// No event comes after one that it must precede.
pub spec fn is_sorted(events: [Event]) -> Bool {
  every i in 0..events.size {
    every j in 0..i { not must_precede(events[i], events[j]) }
  }
}

// Each happens once, and no two are at odds.
pub spec fn are_agreed(events: [Event]) -> Bool {
  events.all_distinct(event => event) and every first in events {
    every second in events { first == second or not are_at_odds(first, second) }
  }
}
