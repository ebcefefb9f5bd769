// Why a tale can always be carried on, and why it's finished once nothing odd is left.
part of tale

// Once nothing odd is left, part of a whole night has that night's mishap as its only loose end.
proof fn ends_in_one_mishap(chosen: [Event], night: [Event]) {
  require makes_sense(chosen) and is_whole_night(night)
  require every event in chosen { night.has(event) }
  claim if every fact: Fact { fact.kind != :odd or not is_loose(chosen, fact) } {
    sole_mishap(chosen) is not none
  }

  if every fact: Fact { fact.kind != :odd or not is_loose(chosen, fact) } {
    all_are_sensible()
    prove not is_loose(chosen, :engaged)
    prove chosen.size > 0

    // The first event needs something out of the ordinary, which no later one can have made.
    prove chosen[0].needs.any(fact => fact.kind != :ordinary)
    if chosen[0].needs.first_where(fact => fact.kind != :ordinary) is some(mishap) {
      prove every i in 0..chosen.size { not chosen[i].causes(chosen[0]) }
      prove is_loose(chosen, mishap)

      // No event makes a mishap, so one that's loose here is loose in the whole night too.
      prove every fact: Fact {
        if is_loose(chosen, fact) { is_loose(night, fact) }
      }

      prove sole_mishap(night) == mishap
      prove every fact: Fact { is_loose(chosen, fact) == (fact == mishap) }
    }
  }
}
