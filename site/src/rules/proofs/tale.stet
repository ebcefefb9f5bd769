// Why a tale can always be carried on, and why it's finished once nothing odd is left.
part of tale

// Once nothing odd is left, part of a whole night has that night's mishap as its only loose end.
proof fn ends_in_one_mishap(chosen: [Event], night: [Event]) {
  require makes_sense(chosen) and is_whole_night(night)
  require every event in chosen { night.has(event) }
  claim if has_no_odd_end(chosen) { sole_mishap(chosen) is not none }

  if has_no_odd_end(chosen) {
    all_are_sensible()
    prove not is_loose(chosen, :engaged)
    prove chosen.size > 0

    // The first event needs something out of the ordinary, which no later one can have made.
    prove chosen[0].needs.any(fact => fact.kind != :ordinary)
    if chosen[0].needs.first_where(fact => fact.kind != :ordinary) is some(mishap) {
      prove every i in 0..chosen.size { not chosen[i].causes(chosen[0]) }
      prove is_loose(chosen, mishap)

      // No event makes a mishap, so one that's loose here is loose in the whole night too.
      prove every fact: Fact {
        if is_loose(chosen, fact) { is_loose(night, fact) }
      }

      prove sole_mishap(night) == mishap
      prove every fact: Fact { is_loose(chosen, fact) == (fact == mishap) }
    }
  }
}

spec fn part_of(night: [Event], choices: [Event]) -> [Event] {
  night.filter(event => choices.has(event))
}

// Leaving events out of a timeline only adds loose ends, so what's left needs no check of its own.
proof fn part_makes_sense(night: [Event], choices: [Event]) {
  require makes_sense(night)
  claim makes_sense(part_of(night, choices))

  part_is_in_place(night, choices, night.size)
  part_is_ready(night, choices, night.size, morning)
}

proof fn part_is_in_place(night: [Event], choices: [Event], count: Int) {
  require makes_sense(night) and 0 <= count <= night.size

  spec part = part_of(night, choices)
  claim every i in 0..part_of(night[..count], choices).size {
    i < part.size and are_ready(part, i, part[i].needs)
  }

  if count > 0 {
    part_is_in_place(night, choices, count - 1)
    part_is_ready(night, choices, count - 1, night[count - 1].needs)
  }
}

proof fn part_is_ready(night: [Event], choices: [Event], count: Int, needs: [Fact]) {
  require is_each_made_once(night) and 0 <= count <= night.size and are_ready(night, count, needs)

  spec part = part_of(night, choices)
  spec done = part_of(night[..count], choices).size
  claim done <= part.size and are_ready(part, done, needs)

  prove every fact in needs { is_on_trust(part, fact) or holds_after(part, done, fact) } by {
    still_holds(night, choices, count, fact)
  }
}

// What the part explains, no event outside it can have made, since each fact is made once.
proof fn still_holds(night: [Event], choices: [Event], count: Int, fact: Fact) {
  spec part = part_of(night, choices)

  require is_each_made_once(night) and 0 <= count <= night.size
  require not is_on_trust(part, fact) and holds_after(night, count, fact)

  spec done = part_of(night[..count], choices).size
  claim done <= part.size and holds_after(part, done, fact)

  if count > 0 {
    latest = night[count - 1]
    if latest.changes(fact.thing) {
      prove fact.kind == :odd by { all_are_sensible() }
    } else {
      still_holds(night, choices, count - 1, fact)
    }
  }
}

// The whole night leaves no odd fact loose, so it has a cause for each one that a part of it does.
proof fn has_a_cause(chosen: [Event], night: [Event], fact: Fact) {
  require is_whole_night(night) and every event in chosen { night.has(event) }
  claim if needs_a_cause(chosen, fact) {
    any cause in night { cause.makes.has(fact) }
  }
}

proof fn happen_once(chosen: [Event]) {
  require is_each_made_once(chosen)
  claim chosen.all_distinct(event => event)

  // Every event makes something, so one that happened twice would make that twice.
  all_are_sensible()
}

proof fn can_follow(choices: [Event], cause: Event, night: [Event]) {
  require is_each_made_once(choices) and is_each_needed(choices) and is_in_choosing_order(choices)
  require is_each_made_once(night)
    and night.has(cause)
    and every event in choices { night.has(event) }
  require ties_up(choices, cause)
  claim is_each_made_once(choices + [cause]) and is_each_needed(choices + [cause])
  claim is_in_choosing_order(choices + [cause])
}

// Each fact is made once, so what a missing event makes is still loose if it's needed.
proof fn is_kept_if_needed(kept: [Event], night: [Event]) {
  require is_each_made_once(night) and every event in kept { night.has(event) }
  claim every event in night {
    kept.has(event) or every fact in event.makes { is_loose(kept, fact) == is_needed(kept, fact) }
  }

  all_are_sensible()
}

// A tale in the searches' terms.
proof fn is_consistent(tale: Tale) {
  claim is_solution_with(tale.way_out, tale.choices) and are_agreed(tale.choices)
  claim every fact: Fact { is_loose(tale.events, fact) == is_loose(tale.choices, fact) }

  if sole_mishap(tale.way_out) is some(mishap) { whole_night_is_a_solution(tale.way_out, mishap) }
  prove every fact: Fact {
    is_needed(tale.events, fact) == is_needed(tale.choices, fact)
  }

  prove every fact: Fact {
    is_explained(tale.events, fact) == is_explained(tale.choices, fact)
  }
}

// The search for the shortest solution is a search of the whole nights, and none is too long for
// it.
proof fn search_covers_every_night(tale: Tale, mishap: Fact) {
  claim are_agreed(tale.choices)
  claim every night: List<Event> {
    is_whole_night_for(night, tale.choices, mishap) == is_solution_for(night, tale.choices, mishap)
  }

  claim every night: List<Event> {
    if is_solution_for(night, tale.choices, mishap) { night.size <= Event.all.size }
  }

  is_consistent(tale)
  prove every night: List<Event> {
    is_whole_night_for(night, tale.choices, mishap) == is_solution_for(night, tale.choices, mishap)
  } by {
    solutions_are_the_whole_nights(night, tale.choices, mishap)
  }

  prove every night: List<Event> {
    if is_solution_for(night, tale.choices, mishap) { night.size <= Event.all.size }
  } by {
    pigeonhole_in_range(night, event => Int(event), 0, Event.all.size)
  }
}

// A shortest night has a cause for the fact, and is still within reach once that's chosen.
proof fn a_shortest_night_has_a_cause(tale: Tale, mishap: Fact, fact: Fact, best: Int) {
  require any night: List<Event> {
    is_whole_night_for(night, tale.choices, mishap) and night.size == best
  }

  claim if needs_a_cause(tale.events, fact) {
    any night: List<Event> {
      night.size == best and is_solution_with(night, tale.choices) and any cause in night {
        cause.makes.has(fact) and is_whole_night_for(night, tale.choices + [cause], mishap)
      }
    }
  }

  search_covers_every_night(tale, mishap)
  prove every night: List<Event> {
    if needs_a_cause(tale.events, fact) and is_whole_night_for(night, tale.choices, mishap) {
      any cause in night {
        cause.makes.has(fact) and is_whole_night_for(night, tale.choices + [cause], mishap)
      }
    }
  } by {
    has_a_cause_or_is_the_mishap(tale, night, mishap, fact)
  }
}

// Each loose end of a tale has a cause in any night that the tale can end as, or else begins it.
proof fn has_a_cause_or_is_the_mishap(tale: Tale, night: [Event], mishap: Fact, fact: Fact) {
  require is_whole_night_for(night, tale.choices, mishap) and is_loose(tale.events, fact)
  claim if fact.kind == :odd {
    any cause in night { cause.makes.has(fact) }
  } else {
    fact == mishap
  }

  prove every event in tale.events { night.has(event) }
  prove is_needed(night, fact)
  prove fact.kind == :odd or not is_explained(night, fact) by { all_are_sensible() }
}

// A list that's as long as one with no repeats, and has all of its events, has each just once.
proof fn is_rearranged(events: [Event], order: [Event]) {
  require events.all_distinct(event => event) and order.size == events.size
  require every event in events { order.has(event) }
  claim is_permutation(order, events)

  pigeonhole(events, event => event, order)
}

// What's loose depends on which events there are, and not on their order.
proof fn same_in_any_order(events: [Event], order: [Event]) {
  claim if is_permutation(order, events) {
    order.size == events.size
      and (every event: Event { order.has(event) == events.has(event) })
      and every fact: Fact { is_loose(order, fact) == is_loose(events, fact) }
  }
}
