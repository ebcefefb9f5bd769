// The player's account of the night, which grows backward from the morning one cause at a time.
import ./events { Event, all_are_sensible, causes_of }
import ./facts { Fact, morning }
import ./fit { Misfit, can_have, clash, find_whole_night, fits }
import ./pairs { are_agreed, needs_another_mishap }
import ./shortest { find_shortest }
import ./timeline {
  are_ready, holds_after, is_each_made_once, is_explained, is_loose, is_needed, is_on_trust,
  makes_sense, needs_a_cause, sole_mishap,
}
import ./whole_night {
  has_no_odd_end, is_solution_for, is_solution_with, is_whole_night, is_whole_night_for,
  solution_is_a_whole_night, solutions_are_the_whole_nights, whole_night_is_a_solution,
}
import ./world { World, is_step, play_forward }

part proofs/tale

pub type Tale {
  pub readonly choices: List<Event>,  // In the order that they were chosen.
  pub readonly events: List<Event>,   // In the order that they happened.
  way_out: List<Event>,               // One way to finish the tale.
}
  claim makes_sense(@events)
  // Each fact is brought about once.
  claim is_each_made_once(@events) and is_each_made_once(@choices)
  // Just what was chosen happens, once each, and the morning or another event depends on it.
  claim every event: Event { @events.has(event) == @choices.has(event) }
  claim @events.all_distinct(event => event) and @choices.all_distinct(event => event)
  claim is_each_needed(@choices) and is_in_choosing_order(@choices)
  // Whatever the player has chosen is part of some whole night.
  claim is_whole_night(@way_out) and every event in @choices { @way_out.has(event) }

spec fn is_each_needed(choices: [Event]) -> Bool {
  every event in choices {
    any fact in event.makes {
      morning.has(fact) or any other in choices { other.needs.has(fact) }
    }
  }
}

// Each explains a loose end of those before it.
spec fn is_in_choosing_order(choices: [Event]) -> Bool {
  every i in 0..choices.size { ties_up(choices[..i], choices[i]) }
}

// Returns a whole night that has all the choices, if there is one.
fn night_for(choices: [Event]) -> List<Event>? {
  proved require are_agreed(choices)
  claim if result is some(night) {
    is_whole_night(night) and every event in choices { night.has(event) }
  }

  claim every night: List<Event> {
    if is_solution_with(night, choices) { result is not none }
  }

  night = try find_whole_night(choices)
  proof solution_is_a_whole_night(night)
  night
}

// The choices happen in the order that the night has them.
fn tale_of(choices: [Event], night: [Event]) -> Tale {
  proved require is_each_made_once(choices)
    and is_each_needed(choices)
    and is_in_choosing_order(choices)
  proved require is_whole_night(night) and every event in choices { night.has(event) }
  claim result.choices == choices

  proof part_makes_sense(night, choices)
  proof happen_once(choices)
  Tale { choices, events: night.filter(event => choices.has(event)), way_out: night }
}

// The morning, with nothing explained.
pub fn Tale.new() -> Tale {
  claim result.choices == []

  tale_of([], night_for([]) else panic("the morning has an explanation"))
}

pub fn Tale.loose_ends(self) -> List<Fact> { timeline.loose_ends(@events) }

// The loose ends that need a cause, which a mishap doesn't.
pub fn Tale.unexplained(self) -> List<Fact> {
  claim every fact: Fact { result.has(fact) == needs_a_cause(@events, fact) }

  @loose_ends().filter(fact => fact.kind == :odd)
}

// The loose ends that the cause would account for.
pub fn Tale.explained_by(self, cause: Event) -> List<Fact> {
  claim every fact: Fact {
    result.has(fact) == (cause.makes.has(fact) and is_loose(@events, fact))
  }

  cause.makes.filter(fact => is_loose(@events, fact))
}

// The loose ends that the cause would add.
pub fn Tale.raised_by(self, cause: Event) -> List<Fact> {
  cause.needs.filter(fact => not is_explained(@events, fact) and not is_loose(@events, fact))
}

// Returns the tale with one more cause, or none if that explains nothing or doesn't fit.
pub fn Tale.with_cause(self, cause: Event) -> Tale? {
  claim if result is some(longer) {
    longer.choices == @choices + [cause] and any fact in cause.makes { is_loose(@events, fact) }
  }

  // No cause is held back that some whole night has, along with all that's been chosen.
  claim every night: List<Event> {
    if is_solution_with(night, @choices)
        and night.has(cause)
        and any fact in cause.makes { is_loose(@events, fact) } {
      result is not none
    }
  }

  claim if @way_out.has(cause) and any fact in cause.makes { is_loose(@events, fact) } {
    result is not none
  }

  proof is_consistent(self)
  explained = @explained_by(cause)
  if explained.is_empty() { return none }
  prove cause.makes.has(explained[0]) and is_loose(@events, explained[0])
  if not fits(@choices, cause) { return none }
  choices = copy @choices + [cause]
  night = try night_for(choices)
  proof can_follow(@choices, cause, night)
  tale_of(choices, night)
}

// Returns the tale without one of its causes, or any others that are then no longer needed. Those
// that stay are chosen afresh, in their old order as far as that allows.
pub fn Tale.without(self, cause: Event) -> Tale {
  // Any other cause stays exactly when the morning, or one that stays, needs what it brings about.
  claim every event: Event {
    result.choices.has(event)
      == (event != cause
        and @choices.has(event)
        and any fact in event.makes { is_needed(result.choices, fact) })
  }

  var kept = List<Event>()
  while @choices.first_where(event => event != cause and ties_up(kept, event)) is some(next) {
    invariant every event in kept { event != cause and @choices.has(event) }

    proof can_follow(kept, next, @way_out)
    kept.push(next)
  }

  prove every event in @choices { event == cause or not ties_up(kept, event) }
  proof is_kept_if_needed(kept, @way_out)
  tale_of(kept, @way_out)
}

fn ties_up(chosen: [Event], cause: Event) -> Bool {
  cause.makes.any(fact => is_loose(chosen, fact))
}

// The causes to offer for a loose end.
pub fn Tale.offers(self, fact: Fact) -> List<Event> {
  claim every cause: Event {
    result.has(cause) == (cause.makes.has(fact) and @with_cause(cause) is not none)
  }

  // There are no dead ends.
  claim if needs_a_cause(@events, fact) { not result.is_empty() }

  proof has_a_cause(@events, @way_out, fact)
  causes_of(fact).filter(cause => @with_cause(cause) is not none)
}

// The other causes of a loose end, each with the reason why it isn't offered.
pub fn Tale.ruled_out(self, fact: Fact) -> List<(Event, Misfit)> {
  claim every cause: Event {
    result.any(row => row.0 == cause) == (cause.makes.has(fact) and @with_cause(cause) is none)
  }

  refused = causes_of(fact).filter(cause => @with_cause(cause) is none)
  rows = refused.map(cause => (cause, @misfit(cause)))
  prove every cause: Event { rows.any(row => row.0 == cause) == refused.has(cause) }
  rows
}

fn Tale.misfit(self, cause: Event) -> Misfit {
  if clash(@choices, cause) is some(misfit) { return misfit }
  for i, choice in @choices {
    if not can_have(@choices[..=i], cause) { return :dead_end(choice) }
  }

  panic("a cause of a loose end is offered if a finished tale can have it")
}

// The mishap that explains everything, once the tale is finished.
pub fn Tale.mishap(self) -> Fact? {
  // It's finished exactly when nothing odd is left to explain.
  claim (result is none) == any fact: Fact { needs_a_cause(@events, fact) }

  proof ends_in_one_mishap(@events, @way_out)
  sole_mishap(@events)
}

// The fewest causes of any finished tale that has all these choices, and begins with the mishap.
pub fn Tale.best_possible(self, mishap: Fact) -> Int? {
  // Some whole night has just that many events. None has fewer, or any number if it's out of reach.
  claim if result is some(best) {
    any night: List<Event> {
      is_whole_night_for(night, @choices, mishap) and night.size == best
    }
  }

  claim every night: List<Event> {
    if is_whole_night_for(night, @choices, mishap) { result is some(best) and best <= night.size }
  }

  proof is_consistent(self)
  prove every night: List<Event> {
    is_whole_night_for(night, @choices, mishap) == is_solution_for(night, @choices, mishap)
  } by {
    solutions_are_the_whole_nights(night, @choices, mishap)
  }

  prove every night: List<Event> {
    if is_solution_for(night, @choices, mishap) { night.size <= Event.all.size }
  } by {
    pigeonhole_in_range(night, event => Int(event), 0, Event.all.size)
  }

  if @choices.any(event => needs_another_mishap(event, mishap)) { return none }
  find_shortest(@choices, mishap, Event.all.size + 1)?.size
}

// The first offer for a loose end that keeps the mishap's best possible as it is.
pub fn Tale.hint(self, mishap: Fact, fact: Fact) -> Event? {
  claim if result is some(cause) {
    cause.makes.has(fact)
      and @with_cause(cause) is some(longer)
      and longer.best_possible(mishap) == @best_possible(mishap)
  }

  // A mishap within reach has a hint for every loose end.
  claim if @best_possible(mishap) is not none and needs_a_cause(@events, fact) {
    result is not none
  }

  best = try @best_possible(mishap)
  causes = causes_of(fact)
  spec is_open = needs_a_cause(@events, fact)
  prove every night: List<Event> {
    if is_open and is_whole_night_for(night, @choices, mishap) {
      is_solution_with(night, @choices) and any cause in causes { night.has(cause) }
    }
  } by {
    has_a_cause_or_is_the_mishap(self, night, mishap, fact)
  }

  for at, cause in causes {
    // A shortest night would still be the shortest once one of its causes was chosen.
    invariant every night: List<Event> {
      if is_open and is_whole_night_for(night, @choices, mishap) and night.size == best {
        every tried in causes[..at] { not night.has(tried) }
      }
    }

    longer = @with_cause(cause) else continue
    prove every night: List<Event> {
      is_whole_night_for(night, longer.choices, mishap)
        == (is_whole_night_for(night, @choices, mishap) and night.has(cause))
    }

    if longer.best_possible(mishap) == best { return cause }
  }

  none
}

// The world before each event of a finished tale, and then in the morning.
pub fn Tale.played_forward(self) -> List<World>? {
  claim (result is none) == (@mishap() is none)
  claim if result is some(worlds) { worlds.size == @events.size + 1 }

  // It starts from an ordinary evening and the one mishap.
  claim if result is some(worlds) {
    every fact: Fact {
      worlds[0].has(fact) == (fact.kind == :ordinary or fact == @mishap())
    }
  }

  // Only the events change anything.
  claim if result is some(worlds) {
    every i in 0..@events.size { is_step(worlds[i], @events[i], worlds[i + 1]) }
  }

  // Each event's requirements are met beforehand, and it ends in the opening picture.
  claim if result is some(worlds) {
    every i in 0..@events.size {
      every fact in @events[i].needs { worlds[i].has(fact) }
    }
  }

  claim if result is some(worlds) {
    every fact in morning { worlds[@events.size].has(fact) }
  }

  play_forward(@events, try @mishap())
}

// Returns the same tale with its events in the given order, or none if it can't be told that way.
pub fn Tale.reordered(self, order: [Event]) -> Tale? {
  claim (result is not none) == (is_permutation(order, @events) and makes_sense(order))
  claim if result is some(other) {
    other.events == order and other.choices == @choices and other.mishap() == @mishap()
  }

  proof same_in_any_order(@events, order)
  has_each_once = order.size == @events.size and @events.all(event => order.has(event))
  if not (has_each_once and makes_sense(order)) { return none }
  proof is_rearranged(@events, order)
  Tale { ..self, events: order }
}

// Returns the tale once the events at two places have changed over. It's none if either place has
// no event, or if the night would no longer make sense.
pub fn Tale.swapped(self, from: Int, to: Int) -> Tale? {
  spec are_events = 0 <= from < @events.size and 0 <= to < @events.size
  claim (result is not none) == (are_events and makes_sense(@events.swapped(from, to)))
  claim if result is some(other) { other.events == @events.swapped(from, to) }

  // No event is added, dropped or repeated, and it's still the same tale.
  claim if result is some(other) {
    is_permutation(other.events, @events)
      and other.choices == @choices
      and other.mishap() == @mishap()
  }

  if not (0 <= from < @events.size and 0 <= to < @events.size) { return none }
  var order = copy @events
  order.swap(from, to)
  @reordered(order)
}

// Makes the choices one after another, and returns none if any of them wouldn't be offered.
pub fn retell(choices: [Event]) -> Tale? {
  claim if result is some(retold) { retold.choices == choices }
  claim every night: List<Event> {
    if is_solution_with(night, choices) and is_in_choosing_order(choices) { result is not none }
  }

  var tale = Tale()
  for at, cause in choices {
    invariant tale.choices == choices[..at]

    proof is_consistent(tale)
    tale = try tale.with_cause(cause)
  }

  tale
}

// Any tale could have been chosen, however it came about, and so its link opens.
pub proof fn can_be_retold(tale: Tale) {
  claim if retell(tale.choices) returns retold { retold?.choices == tale.choices }

  is_consistent(tale)
}

// No tale can beat the number that was shown on the way to it, or begin with a mishap out of reach.
pub proof fn is_never_beaten(tale: Tale, finished: Tale, mishap: Fact) {
  require finished.mishap() == mishap
  require every cause in tale.choices { finished.choices.has(cause) }
  claim if tale.best_possible(mishap) returns shown {
    shown is some(best) and best <= finished.choices.size
  }

  pigeonhole(finished.events, event => event, finished.choices)
  prove is_whole_night_for(finished.events, tale.choices, mishap)
}

// Each hint adds a cause and keeps the number, so following them has to finish, and in just that
// many.
pub proof fn is_met_at_the_end(tale: Tale, mishap: Fact, best: Int) {
  require tale.best_possible(mishap) == best
  claim tale.choices.size <= best
  claim if tale.mishap() is some(found) { found == mishap and tale.choices.size == best }

  prove every night: List<Event> {
    if is_whole_night_for(night, tale.choices, mishap) { tale.choices.size <= night.size }
  } by {
    pigeonhole(tale.choices, event => event, night)
  }

  if tale.mishap() is some(found) {
    prove every night: List<Event> {
      if is_whole_night_for(night, tale.choices, mishap) { found == mishap }
    } by {
      has_a_cause_or_is_the_mishap(tale, night, mishap, found)
    }

    is_never_beaten(tale, tale, mishap)
  }
}
