// The player's account of the night, which grows backward from the morning one cause at a time.
// What else can be asked of a tale, or done to it, is in tale/.
import ./events { Event, all_are_sensible, causes_of }
import ./facts { Fact, morning }
import ./fit { Misfit, can_have, clash, find_whole_night, fits }
import ./pairs { are_agreed, needs_another_mishap }
import ./shortest { find_shortest }
import ./timeline {
  are_ready, holds_after, is_each_made_once, is_explained, is_loose, is_needed, is_on_trust,
  makes_sense, needs_a_cause, sole_mishap,
}
import ./whole_night {
  has_no_odd_end, is_solution_for, is_solution_with, is_whole_night, is_whole_night_for,
  solution_is_a_whole_night, solutions_are_the_whole_nights, whole_night_is_a_solution,
}
import ./world { World, is_step, play_forward }

part tale/reasons, tale/hints, tale/take_out, tale/forward, tale/order
part proofs/tale

pub type Tale {
  pub readonly choices: List<Event>,  // In the order that they were chosen.
  pub readonly events: List<Event>,   // In the order that they happened.
  way_out: List<Event>,               // One way to finish the tale.
}
  claim makes_sense(@events)
  // Each fact is brought about once.
  claim is_each_made_once(@events) and is_each_made_once(@choices)
  // Just what was chosen happens, once each, and the morning or another event depends on it.
  claim every event: Event { @events.has(event) == @choices.has(event) }
  claim @events.all_distinct(event => event) and @choices.all_distinct(event => event)
  claim is_each_needed(@choices) and is_in_choosing_order(@choices)
  // Whatever the player has chosen is part of some whole night.
  claim is_whole_night(@way_out) and every event in @choices { @way_out.has(event) }

spec fn is_each_needed(choices: [Event]) -> Bool {
  every event in choices {
    any fact in event.makes {
      morning.has(fact) or any other in choices { other.needs.has(fact) }
    }
  }
}

// Each explains a loose end of those before it.
spec fn is_in_choosing_order(choices: [Event]) -> Bool {
  every i in 0..choices.size { ties_up(choices[..i], choices[i]) }
}

// Whether the cause explains a loose end of the chosen events.
fn ties_up(chosen: [Event], cause: Event) -> Bool {
  cause.makes.any(fact => is_loose(chosen, fact))
}

// Returns a whole night that has all the choices, if there is one.
fn night_for(choices: [Event]) -> List<Event>? {
  proved require are_agreed(choices)
  claim if result is some(night) {
    is_whole_night(night) and every event in choices { night.has(event) }
  }

  claim every night: List<Event> {
    if is_solution_with(night, choices) { result is not none }
  }

  night = try find_whole_night(choices)
  proof solution_is_a_whole_night(night)
  night
}

// The choices happen in the order that the night has them.
fn tale_of(choices: [Event], night: [Event]) -> Tale {
  proved require is_each_made_once(choices)
    and is_each_needed(choices)
    and is_in_choosing_order(choices)
  proved require is_whole_night(night) and every event in choices { night.has(event) }
  claim result.choices == choices

  proof part_makes_sense(night, choices)
  proof happen_once(choices)
  Tale { choices, events: night.filter(event => choices.has(event)), way_out: night }
}

// The morning, with nothing explained.
pub fn Tale.new() -> Tale {
  claim result.choices == []

  tale_of([], night_for([]) else panic("the morning has an explanation"))
}

pub fn Tale.loose_ends(self) -> List<Fact> { timeline.loose_ends(@events) }

// The loose ends that need a cause, which a mishap doesn't.
pub fn Tale.unexplained(self) -> List<Fact> {
  claim every fact: Fact { result.has(fact) == needs_a_cause(@events, fact) }

  @loose_ends().filter(fact => fact.kind == :odd)
}

// The loose ends that the cause would account for.
pub fn Tale.explained_by(self, cause: Event) -> List<Fact> {
  claim every fact: Fact {
    result.has(fact) == (cause.makes.has(fact) and is_loose(@events, fact))
  }

  cause.makes.filter(fact => is_loose(@events, fact))
}

// The loose ends that the cause would add.
pub fn Tale.raised_by(self, cause: Event) -> List<Fact> {
  cause.needs.filter(fact => not is_explained(@events, fact) and not is_loose(@events, fact))
}

// Returns the tale with one more cause, or none if that explains nothing or doesn't fit.
pub fn Tale.with_cause(self, cause: Event) -> Tale? {
  claim if result is some(longer) {
    longer.choices == @choices + [cause] and any fact in cause.makes { is_loose(@events, fact) }
  }

  // No cause is held back that some whole night has, along with all that's been chosen.
  claim every night: List<Event> {
    if is_solution_with(night, @choices)
        and night.has(cause)
        and any fact in cause.makes { is_loose(@events, fact) } {
      result is not none
    }
  }

  proof is_consistent(self)
  explained = @explained_by(cause)
  if explained.is_empty() { return none }
  prove cause.makes.has(explained[0]) and is_loose(@events, explained[0])
  if not fits(@choices, cause) { return none }
  choices = copy @choices + [cause]
  night = try night_for(choices)
  proof can_follow(@choices, cause, night)
  tale_of(choices, night)
}

// The causes to offer for a loose end.
pub fn Tale.offers(self, fact: Fact) -> List<Event> {
  claim every cause: Event {
    result.has(cause) == (cause.makes.has(fact) and @with_cause(cause) is not none)
  }

  // There are no dead ends.
  claim if needs_a_cause(@events, fact) { not result.is_empty() }

  proof is_consistent(self)
  proof has_a_cause(@events, @way_out, fact)
  causes_of(fact).filter(cause => @with_cause(cause) is not none)
}

// The mishap that explains everything, once the tale is finished.
pub fn Tale.mishap(self) -> Fact? {
  // It's finished exactly when nothing odd is left to explain.
  claim (result is none) == any fact: Fact { needs_a_cause(@events, fact) }

  proof ends_in_one_mishap(@events, @way_out)
  sole_mishap(@events)
}

// Makes the choices one after another, and returns none if any of them wouldn't be offered.
pub fn retell(choices: [Event]) -> Tale? {
  claim if result is some(retold) { retold.choices == choices }
  claim every night: List<Event> {
    if is_solution_with(night, choices) and is_in_choosing_order(choices) { result is not none }
  }

  var tale = Tale()
  for at, cause in choices {
    invariant tale.choices == choices[..at]

    proof is_consistent(tale)
    tale = try tale.with_cause(cause)
  }

  tale
}

// Any tale could have been chosen, however it came about, and so its link opens.
pub proof fn can_be_retold(tale: Tale) {
  claim if retell(tale.choices) returns retold { retold?.choices == tale.choices }

  is_consistent(tale)
}
