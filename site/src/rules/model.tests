// Makes up nights by playing forward, where the page works backward. It shares only the tables with
// the page, so it finds nights that too strict a search would never offer.
import random
import ./events { Event }
import ./facts { Fact, morning }
import ./records { fewest_causes, mishaps }
import ./samples { rolled }
import ./tale { Tale }

// Lets anything happen that can, until nothing more can.
fn wander(mishap: Fact, edit dice: random.Rng) -> List<Event> {
  evening = Fact.all.filter(fact => fact.kind == :ordinary or fact == mishap)
  var town = Map.of(evening, fact => (fact.thing, fact)), night = List<Event>()
  loop {
    possible = Event.all.filter(event => event.needs.all(fact => town.get(fact.thing) == fact))
    if possible.is_empty() { return night }
    event = possible[dice.below(possible.size)]
    for fact in event.makes { town[fact.thing] = fact }
    night.push(event)
  }
}

// Returns the events that led to the morning, in a night that happened to get there.
fn lucky_night(mishap: Fact, edit dice: random.Rng) -> List<Event> {
  loop {
    var wanted: List<Fact> = morning, causes = List<Event>()
    for event in wander(mishap, edit dice).reversed() {
      if not event.makes.any(fact => wanted.has(fact)) { continue }
      causes.push(event)
      wanted.extend(event.needs)
    }

    if morning.all(fact => causes.any(event => event.makes.has(fact))) { return causes }
  }
}

test "any night that can happen can be told, taking its loose ends in any order" (seed: u64) {
  set_time_limit(120s)
  var dice = random.new(seed), so_far = Tale()
  mishap = mishaps[dice.below(mishaps.size)]
  night = lucky_night(mishap, edit dice)
  for _ in night {
    facts = so_far.unexplained()
    fact = facts[dice.below(facts.size)]
    cause = night.first_where(event => event.makes.has(fact)) else panic("nothing made it")
    so_far = so_far.with_cause(cause) else panic("a cause that fits was held back")
  }

  expect so_far.mishap() == mishap
  expect night.size >= fewest_causes and night.any(event => event.makes.has(:flood))
}

test "every cause in the table has a part in some night" {
  set_time_limit(120s)
  var dice = random.new(1), unused: List<Event> = Event.all
  for turn in 0..5000 {
    if unused.is_empty() { break }
    night = lucky_night(mishaps[turn % mishaps.size], edit dice)
    unused.retain(event => not night.has(event))
  }

  expect unused == []
}

// Whether each event finds what it needs, and they end in the morning.
fn can_happen(night: [Event], mishap: Fact) -> Bool {
  evening = Fact.all.filter(fact => fact.kind == :ordinary or fact == mishap)
  var town = Map.of(evening, fact => (fact.thing, fact))
  for event in night {
    if event.needs.any(fact => town.get(fact.thing) != fact) { return false }
    for fact in event.makes { town[fact.thing] = fact }
  }

  morning.all(fact => town.get(fact.thing) == fact)
}

test "neighbors change places exactly when the night could still happen, and can change back" (
  dice: [(u8, u8); 28],
  moves: [u8; 40],
) {
  set_time_limit(120s)
  var so_far = rolled(dice)
  mishap = so_far.mishap() else panic("unfinished")
  for die in moves {
    at = Int(die) % (so_far.events.size - 1)
    night = copy so_far.events
    wanted = night[..at] + [night[at + 1], night[at]] + night[at + 2..]
    moved = so_far.swapped(at, at + 1)
    expect moved?.events == if can_happen(wanted, mishap) { wanted } else { none }
    if moved is some(next) {
      expect next.swapped(at + 1, at) == so_far
      so_far = next
    }
  }
}
