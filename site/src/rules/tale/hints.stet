// The best that a tale could still become, and how to get there.
part of tale

// The fewest causes of any finished tale that has all these choices, and begins with the mishap.
pub fn Tale.best_possible(self, mishap: Fact) -> Int? {
  // Some whole night has just that many events. None has fewer, or any number if it's out of reach.
  claim if result is some(best) {
    any night: List<Event> {
      is_whole_night_for(night, @choices, mishap) and night.size == best
    }
  }

  claim every night: List<Event> {
    if is_whole_night_for(night, @choices, mishap) { result is some(best) and best <= night.size }
  }

  proof search_covers_every_night(self, mishap)
  if @choices.any(event => needs_another_mishap(event, mishap)) { return none }
  find_shortest(@choices, mishap, Event.all.size + 1)?.size
}

// The first offer for a loose end that keeps the mishap's best possible as it is.
pub fn Tale.hint(self, mishap: Fact, fact: Fact) -> Event? {
  claim if result is some(cause) {
    cause.makes.has(fact)
      and @with_cause(cause) is some(longer)
      and longer.best_possible(mishap) == @best_possible(mishap)
  }

  // A mishap within reach has a hint for every loose end.
  claim if @best_possible(mishap) is not none and needs_a_cause(@events, fact) {
    result is not none
  }

  best = try @best_possible(mishap)
  proof a_shortest_night_has_a_cause(self, mishap, fact, best)
  causes_of(fact).first_where(cause => @with_cause(cause)?.best_possible(mishap) == best)
}

// No tale can beat the number that was shown on the way to it, or begin with a mishap out of reach.
pub proof fn is_never_beaten(tale: Tale, finished: Tale, mishap: Fact) {
  require finished.mishap() == mishap
  require every cause in tale.choices { finished.choices.has(cause) }
  claim if tale.best_possible(mishap) returns shown {
    shown is some(best) and best <= finished.choices.size
  }

  pigeonhole(finished.events, event => event, finished.choices)
  prove is_whole_night_for(finished.events, tale.choices, mishap)
}

// Each hint adds a cause and keeps the number, so following them has to finish, and in just that
// many.
pub proof fn is_met_at_the_end(tale: Tale, mishap: Fact, best: Int) {
  require tale.best_possible(mishap) == best
  claim tale.choices.size <= best
  claim if tale.mishap() is some(found) { found == mishap and tale.choices.size == best }

  prove every night: List<Event> {
    if is_whole_night_for(night, tale.choices, mishap) { tale.choices.size <= night.size }
  } by {
    pigeonhole(tale.choices, event => event, night)
  }

  if tale.mishap() is some(found) {
    prove every night: List<Event> {
      if is_whole_night_for(night, tale.choices, mishap) { found == mishap }
    } by {
      has_a_cause_or_is_the_mishap(tale, night, mishap, found)
    }

    is_never_beaten(tale, tale, mishap)
  }
}
