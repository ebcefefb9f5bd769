// What the search for a night relies on. whole_night.stet says what a solution is.
part of fit

spec fn runs_forward(night: [Event], is_linked: fn(Event, Event) -> Bool) -> Bool {
  every i in 0..night.size {
    every j in 0..=i { not is_linked(night[i], night[j]) }
  }
}

proof fn tables_are_right(first: Event, second: Event) {
  claim at_odds_table[Int(first)][Int(second)] == are_at_odds(first, second)
  claim must_precede_table[Int(first)][Int(second)] == must_precede(first, second)

  prove Event.all[Int(first)] == first and Event.all[Int(second)] == second
  prove must_precede_table[Int(first)][Int(second)]
    == must_precede(Event.all[Int(first)], Event.all[Int(second)])
}

proof fn stay_agreed(chosen: [Event], cause: Event) {
  require are_agreed(chosen) and every other in chosen { not are_at_odds(cause, other) }
  claim are_agreed(chosen + [cause])
}

// A solution has a cause for each odd loose end of any part of it.
pub proof fn has_an_unchosen_cause(night: [Event], chosen: [Event], fact: Fact) {
  require is_solution_with(night, chosen) and needs_a_cause(chosen, fact)
  claim any cause in night { cause.makes.has(fact) and not chosen.has(cause) }

  prove is_needed(night, fact)
}

proof fn same_events(chosen: [Event], night: [Event]) {
  require is_sorted(night) and night.all_distinct(event => event)
  require every event: Event { night.has(event) == chosen.has(event) }
  claim if are_agreed(chosen) and has_no_odd_end(chosen) {
    is_solution_with(night, chosen) and night.size == chosen.size
  }

  if are_agreed(chosen) {
    pigeonhole(chosen, event => event, night)
    pigeonhole(night, event => event, chosen)
  }
}
