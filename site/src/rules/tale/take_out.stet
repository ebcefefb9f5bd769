// Taking a cause out of a tale.
part of tale

// Returns the tale without one of its causes, or any others that are then no longer needed. Those
// that stay are chosen afresh, in their old order as far as that allows.
pub fn Tale.without(self, cause: Event) -> Tale {
  // Any other cause stays exactly when the morning, or one that stays, needs what it brings about.
  claim every event: Event {
    result.choices.has(event)
      == (event != cause
        and @choices.has(event)
        and any fact in event.makes { is_needed(result.choices, fact) })
  }

  var kept = List<Event>()
  while @choices.first_where(event => event != cause and ties_up(kept, event)) is some(next) {
    invariant every event in kept { event != cause and @choices.has(event) }

    proof can_follow(kept, next, @way_out)
    kept.push(next)
  }

  prove every event in @choices { event == cause or not ties_up(kept, event) }
  proof is_kept_if_needed(kept, @way_out)
  tale_of(kept, @way_out)
}
