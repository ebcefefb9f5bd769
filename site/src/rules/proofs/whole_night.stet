// Why a list of events is a whole night exactly when no two are at odds or in the wrong order, and
// nothing odd is left.
part of whole_night

// Once a thing has moved, only a later move can make a fact about it true.
proof fn was_made_since(night: [Event], since: Int, count: Int, fact: Fact) {
  require 0 <= since < count <= night.size
  require night[since].changes(fact.thing) and holds_after(night, count, fact)
  claim any i in since..count { night[i].makes.has(fact) }

  if not night[count - 1].changes(fact.thing) { was_made_since(night, since, count - 1, fact) }
}

proof fn nothing_is_used_too_soon(night: [Event], mishap: Fact, earlier: Int, later: Int) {
  require is_whole_night_from(night, mishap) and 0 <= earlier < later < night.size
  claim every fact in night[later].needs { not uses_up(night[earlier], fact) }

  prove every fact in night[later].needs {
    if uses_up(night[earlier], fact) { false }
  } by {
    was_made_since(night, earlier, later, fact)
  }
}

proof fn needs_one_mishap(night: [Event], mishap: Fact) {
  require is_whole_night_from(night, mishap)
  claim every event in night { not needs_another_mishap(event, mishap) }

  all_are_sensible()
  prove every fact: Fact { fact.kind != :mishap or not is_explained(night, fact) }
  prove every event in night {
    every fact in event.needs { is_needed(night, fact) }
  }
}

pub proof fn whole_night_is_a_solution(night: [Event], mishap: Fact) {
  require is_whole_night_from(night, mishap)
  claim is_solution(night)

  prove every i in 0..night.size {
    every j in 0..i {
      not must_precede(night[i], night[j])
        and not are_at_odds(night[i], night[j])
        and not are_at_odds(night[j], night[i])
        and night[i] != night[j]
    }
  } by {
    nothing_is_used_too_soon(night, mishap, j, i)
    needs_one_mishap(night, mishap)
    prove not night[i].makes.is_empty() by { all_are_sensible() }
    prove not night[j].makes.has(night[i].makes[0])
  }
}

// A fact that's been made stays true until it's used up, since whatever moves a thing needs it to
// be somewhere, and it's in only one place.
proof fn holds_until_used(night: [Event], count: Int, fact: Fact) {
  require is_solution(night)
  require 0 <= count <= night.size and is_needed(night, fact)
  require fact.kind != :odd or any i in 0..count { night[i].makes.has(fact) }
  require every i in 0..count { not uses_up(night[i], fact) }
  claim holds_after(night, count, fact)

  if count > 0 and not night[count - 1].makes.has(fact) {
    latest = night[count - 1]
    holds_until_used(night, count - 1, fact)
    if latest.changes(fact.thing) {
      prove any need in latest.needs { need.thing == fact.thing } by { all_are_sensible() }
      if latest.needs.first_where(need => need.thing == fact.thing) is some(need) {
        is_due(night, count - 1, need)
        holds_until_used(night, count - 1, need)
        is_in_one_place(night, count - 1, fact, need)
        has_one_mishap(night, fact, need)
      }
    }
  }
}

// What an event needs is made before it, and not used up before it.
proof fn is_due(night: [Event], at: Int, fact: Fact) {
  require is_solution(night)
  require 0 <= at < night.size and night[at].needs.has(fact)
  claim is_needed(night, fact)
  claim fact.kind != :odd or any i in 0..at { night[i].makes.has(fact) }
  claim every i in 0..at { not uses_up(night[i], fact) }

  prove not night[at].causes(night[at]) by { all_are_sensible() }
  prove is_needed(night, fact)
  prove every i in at..night.size { not night[i].causes(night[at]) }
}

proof fn is_in_one_place(night: [Event], count: Int, fact: Fact, other: Fact) {
  require 0 <= count <= night.size and fact.thing == other.thing
  require holds_after(night, count, fact) and holds_after(night, count, other)
  claim fact == other or (fact.kind == :mishap and other.kind == :mishap)

  all_are_sensible()
  if count > 0 and not night[count - 1].changes(fact.thing) {
    is_in_one_place(night, count - 1, fact, other)
  }
}

proof fn has_one_mishap(night: [Event], fact: Fact, other: Fact) {
  require are_agreed(night) and is_needed(night, fact) and is_needed(night, other)
  claim if fact.kind == :mishap and other.kind == :mishap { fact == other }

  all_are_sensible()
  mishaps_are_pips()
}

proof fn solution_is_in_place(night: [Event]) {
  require is_solution(night)
  claim is_in_place(night)

  prove every i in 0..night.size {
    every fact in night[i].needs { holds_after(night, i, fact) }
  } by {
    is_due(night, i, fact)
    holds_until_used(night, i, fact)
  }

  prove every fact in morning { holds_after(night, night.size, fact) } by {
    all_are_sensible()

    // No event needs a fact of the morning, so none uses it up.
    holds_until_used(night, night.size, fact)
  }
}

pub proof fn solution_is_a_whole_night(night: [Event]) {
  require is_solution(night)
  claim any mishap: Fact { is_whole_night_from(night, mishap) }

  all_are_sensible()
  solution_is_in_place(night)
  prove is_in_order(night)
  prove is_each_made_once(night)
  prove not is_loose(night, :engaged)
  prove night.size > 0

  // The first event needs something out of the ordinary, which no earlier one can have made.
  prove night[0].needs.any(fact => fact.kind != :ordinary)
  if night[0].needs.first_where(fact => fact.kind != :ordinary) is some(mishap) {
    is_due(night, 0, mishap)
    prove every fact: Fact { is_loose(night, fact) == (fact == mishap) } by {
      if is_needed(night, fact) { has_one_mishap(night, fact, mishap) }
    }

    prove is_whole_night_from(night, mishap)
  }
}
