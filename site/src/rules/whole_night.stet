// A whole night is a list of events that makes sense, and has one mishap as its only loose end.
//
// That's what the player is promised. The searches look for a "solution" instead, which they can
// check a pair of events at a time. The lemma at the foot shows that the two are the same.
//
// | What else is asked of the night | As promised           | As searched for    |
// |---------------------------------|-----------------------|--------------------|
// | Nothing                         | `is_whole_night`      | `is_solution`      |
// | It begins with a given mishap   | `is_whole_night_from` |                    |
// | It has the chosen events        |                       | `is_solution_with` |
// | Both                            | `is_whole_night_for`  | `is_solution_for`  |
import ./events { Event, all_are_sensible }
import ./facts { Fact, mishaps_are_pips, morning }
import ./pairs { are_agreed, are_at_odds, is_sorted, must_precede, needs_another_mishap, uses_up }
import ./timeline {
  holds_after, is_each_made_once, is_explained, is_in_order, is_in_place, is_loose, is_needed,
  makes_sense, needs_a_cause, sole_mishap,
}

part proofs/whole_night

pub spec fn is_whole_night(night: [Event]) -> Bool {
  makes_sense(night) and sole_mishap(night) is not none
}

pub spec fn is_whole_night_from(night: [Event], mishap: Fact) -> Bool {
  makes_sense(night)
    and mishap.kind == :mishap
    and every fact: Fact { is_loose(night, fact) == (fact == mishap) }
}

pub spec fn is_whole_night_for(night: [Event], chosen: [Event], mishap: Fact) -> Bool {
  is_whole_night_from(night, mishap) and every event in chosen { night.has(event) }
}

pub spec fn is_solution(night: [Event]) -> Bool {
  is_sorted(night) and are_agreed(night) and has_no_odd_end(night)
}

pub spec fn is_solution_with(night: [Event], chosen: [Event]) -> Bool {
  is_solution(night) and every event in chosen { night.has(event) }
}

pub spec fn is_solution_for(night: [Event], chosen: [Event], mishap: Fact) -> Bool {
  is_solution_with(night, chosen) and need_only(night, mishap)
}

pub spec fn has_no_odd_end(events: [Event]) -> Bool {
  every fact: Fact { not needs_a_cause(events, fact) }
}

pub spec fn need_only(events: [Event], mishap: Fact) -> Bool {
  every event in events { not needs_another_mishap(event, mishap) }
}

pub proof fn solutions_are_the_whole_nights(night: [Event], chosen: [Event], mishap: Fact) {
  claim is_solution_for(night, chosen, mishap) == is_whole_night_for(night, chosen, mishap)

  if is_whole_night_from(night, mishap) {
    whole_night_is_a_solution(night, mishap)
    needs_one_mishap(night, mishap)
  } else if is_solution_for(night, chosen, mishap) {
    solution_is_a_whole_night(night)
  }
}
