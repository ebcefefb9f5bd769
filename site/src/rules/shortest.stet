// The search for the shortest way to finish a tale.
import ./events { Event, causes_of }
import ./facts { Fact, morning }
import ./fit { fits, has_an_unchosen_cause, in_time_order, is_at_odds }
import ./pairs { are_agreed, needs_another_mishap }
import ./timeline { is_explained, needs_a_cause }
import ./whole_night { is_solution_for, is_solution_with, need_only }

// Returns the shortest solution for the chosen events and the mishap, if it has fewer events than
// `to_beat`.
pub fn find_shortest(chosen: [Event], mishap: Fact, to_beat: Int) -> List<Event>? {
  proved require are_agreed(chosen) and need_only(chosen, mishap)
  claim if result is some(found) {
    is_solution_for(found, chosen, mishap) and found.size < to_beat
  }

  claim every night: List<Event> {
    if is_solution_for(night, chosen, mishap) { (result?.size else to_beat) <= night.size }
  }

  prove every night: List<Event> {
    if is_solution_with(night, chosen) { chosen.size <= night.size }
  } by {
    pigeonhole(chosen, event => event, night)
  }

  if chosen.size >= to_beat { return none }
  candidates_by_fact = unexplained(chosen).map(fact => candidates(chosen, mishap, fact))
  fewest = candidates_by_fact.min_by(causes => causes.size) else return in_time_order(chosen)
  prove every cause in fewest {
    not needs_another_mishap(cause, mishap) and not chosen.has(cause)
  }

  // Every solution has one of these, so it's enough to try them.
  prove every night: List<Event> {
    if is_solution_for(night, chosen, mishap) {
      any cause in fewest { night.has(cause) }
    }
  }

  var best: List<Event>? = none
  for at, cause in fewest {
    // The best so far is a solution, and none that has a cause already tried is shorter.
    invariant if best is some(found) {
      is_solution_for(found, chosen, mishap) and found.size < to_beat
    }

    invariant every night: List<Event> {
      if is_solution_for(night, chosen, mishap) and any tried in fewest[..at] { night.has(tried) } {
        (best?.size else to_beat) <= night.size
      }
    }

    record = best?.size else to_beat
    if chosen.size + 1 >= record or not fits(chosen, cause) { continue }
    if find_shortest(chosen + [cause], mishap, record) is some(found) { best = found }
  }

  best
}

// The odd loose ends, with repeats, which is quicker than going through the table of facts.
fn unexplained(chosen: [Event]) -> List<Fact> {
  claim every fact: Fact { result.has(fact) == needs_a_cause(chosen, fact) }

  needs = morning + chosen.flat_map(event => event.needs)
  needs.filter(fact => fact.kind == :odd and not is_explained(chosen, fact))
}

const causes_by_fact = Fact.all.map(causes_of)

// Looking for loops is slow, so that's left until a candidate is tried.
fn candidates(chosen: [Event], mishap: Fact, fact: Fact) -> List<Event> {
  proved require needs_a_cause(chosen, fact)
  claim every cause in result {
    not needs_another_mishap(cause, mishap) and not chosen.has(cause)
  }

  claim every night: List<Event> {
    if is_solution_for(night, chosen, mishap) {
      any cause in result { night.has(cause) }
    }
  }

  prove every cause: Event {
    causes_by_fact[Int(fact)].has(cause) == cause.makes.has(fact)
  }

  prove every night: List<Event> {
    if is_solution_with(night, chosen) {
      any cause in night { cause.makes.has(fact) and not chosen.has(cause) }
    }
  } by {
    has_an_unchosen_cause(night, chosen, fact)
  }

  causes_by_fact[Int(fact)].filter(
    cause => not needs_another_mishap(cause, mishap) and not is_at_odds(chosen, cause)
  )
}
