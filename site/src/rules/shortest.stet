// The search for the shortest way to finish a tale.
import ./events { Event, causes_of }
import ./facts { Fact, morning }
import ./fit { fits, is_at_odds, needs_another_mishap }
import ./timeline { is_explained }

// Returns the chosen events, and as few more as leave only the mishap unexplained, if that's fewer
// than `to_beat` in all. The chosen events must fit each other, and need no other mishap.
pub fn find_shortest(chosen: [Event], mishap: Fact, to_beat: Int) -> List<Event>? {
  if chosen.size >= to_beat { return none }
  choices = unexplained(chosen).map(fact => candidates(chosen, mishap, fact))
  fewest = choices.min_by(causes => causes.size) else return chosen
  var best: List<Event>? = none
  for cause in fewest {
    record = best?.size else to_beat
    if chosen.size + 1 >= record or not fits(chosen, cause) { continue }
    if find_shortest(chosen + [cause], mishap, record) is some(found) { best = found }
  }

  best
}

// The odd loose ends, with repeats, which is quicker than going through the table of facts.
fn unexplained(chosen: [Event]) -> List<Fact> {
  needs = morning + chosen.flat_map(event => event.needs)
  needs.filter(fact => fact.kind == :odd and not is_explained(chosen, fact))
}

const causes_by_fact = Fact.all.map(causes_of)

// Looking for loops is slow, so that's left until a candidate is tried.
fn candidates(chosen: [Event], mishap: Fact, fact: Fact) -> List<Event> {
  causes_by_fact[Int(fact)].filter(
    cause => not needs_another_mishap(cause, mishap) and not is_at_odds(chosen, cause)
  )
}
