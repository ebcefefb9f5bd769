// What it means for a list of events, earliest first, to make sense. Every tale is held to this.
import ./events { Event }
import ./facts { Fact, morning }

// Whether the fact needs no more explaining.
pub fn is_explained(timeline: [Event], fact: Fact) -> Bool {
  fact.kind == :ordinary or timeline.any(event => event.makes.has(fact))
}

// Whether the morning or one of the events depends on the fact.
pub fn is_needed(timeline: [Event], fact: Fact) -> Bool {
  morning.has(fact) or timeline.any(event => event.needs.has(fact))
}

pub fn is_loose(timeline: [Event], fact: Fact) -> Bool {
  is_needed(timeline, fact) and not is_explained(timeline, fact)
}

// Whether it's a loose end that's still to be explained, which a mishap never is.
pub spec fn needs_a_cause(timeline: [Event], fact: Fact) -> Bool {
  fact.kind == :odd and is_loose(timeline, fact)
}

pub fn loose_ends(timeline: [Event]) -> List<Fact> {
  claim every fact: Fact { result.has(fact) == is_loose(timeline, fact) }
  claim result.all_distinct(fact => fact)

  prove every i in 0..Fact.all.size { Int(Fact.all[i]) == i }
  proof stays_distinct(Fact.all, fact => is_loose(timeline, fact))
  Fact.all.filter(fact => is_loose(timeline, fact))
}

// Returns the mishap that began it all, if that's the only loose end.
pub fn sole_mishap(timeline: [Event]) -> Fact? {
  claim if result is some(mishap) {
    mishap.kind == :mishap and every fact: Fact { is_loose(timeline, fact) == (fact == mishap) }
  }

  claim every mishap: Fact {
    if mishap.kind == :mishap
        and every fact: Fact { is_loose(timeline, fact) == (fact == mishap) } {
      result == mishap
    }
  }

  loose = loose_ends(timeline)
  prove if loose.size > 1 {
    loose[0] != loose[1] and is_loose(timeline, loose[0]) and is_loose(timeline, loose[1])
  }

  [only] = loose else return none
  if only.kind == :mishap { only } else { none }
}

// Whether the fact is true once the first `count` events have happened. All that's ordinary is true
// to begin with, and so is whichever mishap is asked about.
pub fn holds_after(timeline: [Event], count: Int, fact: Fact) -> Bool {
  require 0 <= count <= timeline.size

  if count == 0 { return fact.kind != :odd }
  latest = timeline[count - 1]
  if latest.changes(fact.thing) { return latest.makes.has(fact) }
  holds_after(timeline, count - 1, fact)
}

// Whatever an event relies on is still where the earlier ones left it, and so is the morning's.
// Odd loose ends are taken on trust until they're explained.
pub fn is_in_place(timeline: [Event]) -> Bool {
  claim result
    == ((every i in 0..timeline.size { are_ready(timeline, i, timeline[i].needs) })
      and are_ready(timeline, timeline.size, morning))

  for i, event in timeline {
    if not are_ready(timeline, i, event.needs) { return false }
  }

  are_ready(timeline, timeline.size, morning)
}

pub fn are_ready(timeline: [Event], count: Int, needs: [Fact]) -> Bool {
  require 0 <= count <= timeline.size

  needs.all(fact => is_on_trust(timeline, fact) or holds_after(timeline, count, fact))
}

pub fn is_on_trust(timeline: [Event], fact: Fact) -> Bool {
  fact.kind == :odd and not is_explained(timeline, fact)
}

// Every cause comes strictly before its effect.
pub fn is_in_order(timeline: [Event]) -> Bool {
  claim result == every i in 0..timeline.size {
    every j in 0..=i { not timeline[i].causes(timeline[j]) }
  }

  for i, event in timeline {
    for j in 0..=i {
      if event.causes(timeline[j]) { return false }
    }
  }

  true
}

// No two events bring about the same fact.
pub spec fn is_each_made_once(timeline: [Event]) -> Bool {
  every i in 0..timeline.size {
    every j in 0..i {
      every fact in timeline[i].makes { not timeline[j].makes.has(fact) }
    }
  }
}

fn has_no_repeats(timeline: [Event]) -> Bool {
  claim result == is_each_made_once(timeline)

  for i, event in timeline {
    for j in 0..i {
      if event.makes.any(fact => timeline[j].makes.has(fact)) { return false }
    }
  }

  true
}

pub fn makes_sense(timeline: [Event]) -> Bool {
  is_in_order(timeline) and is_in_place(timeline) and has_no_repeats(timeline)
}

// Nothing is its own cause, however long the chain of events in between.
pub proof fn no_chain_comes_back(timeline: [Event], chain: [Event]) {
  require makes_sense(timeline)
  require chain.size >= 2 and every event in chain { timeline.has(event) }
  require every i in 1..chain.size { chain[i - 1].causes(chain[i]) }
  claim chain[0] != chain[chain.size - 1]

  prove every i in 1..chain.size {
    (timeline.find(chain[0]) else 0) < (timeline.find(chain[i]) else 0)
  }
}

proof fn stays_distinct(facts: [Fact], keep: fn(Fact) -> Bool) {
  require facts.all_distinct(fact => fact)
  claim facts.filter(keep).all_distinct(fact => fact)
}
