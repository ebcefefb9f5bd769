// The state of the town, and how a timeline plays forward from the evening.
import ./events { Event, all_are_sensible }
import ./facts { Fact, Thing, is_one_place_each, mishaps_are_pips, morning }
import ./timeline {
  are_ready, holds_after, is_explained, is_needed, is_on_trust, makes_sense, sole_mishap,
}

pub type World { pub readonly facts: List<Fact> }
  // Each thing is in one place at a time. Only Pip may be nowhere, as she is before her mishap.
  claim is_one_place_each(@facts)
  claim every thing: Thing {
    thing == :child or any fact in @facts { fact.thing == thing }
  }

// An ordinary evening, on which nothing has gone wrong.
pub fn World.new() -> World {
  claim every fact: Fact { result.has(fact) == (fact.kind == :ordinary) }

  World { facts: Fact.all.filter(fact => fact.kind == :ordinary) }
}

pub fn World.has(self, fact: Fact) -> Bool { @facts.has(fact) }

// Each of the new facts replaces whatever was true of its thing.
pub fn World.given(self, news: [Fact]) -> World {
  proved require is_one_place_each(news)
  claim every fact: Fact {
    result.has(fact)
      == if news.any(new => new.thing == fact.thing) { news.has(fact) } else { @has(fact) }
  }

  var facts = @facts.filter(fact => not news.any(new => new.thing == fact.thing))
  facts.extend(news)
  World { facts }
}

// The things that the event moves are where it put them, and all the others are where they were.
pub spec fn is_step(before: World, event: Event, after: World) -> Bool {
  every fact: Fact {
    is_moved = any made in event.makes { made.thing == fact.thing }
    after.facts.has(fact) == if is_moved { event.makes.has(fact) } else { before.facts.has(fact) }
  }
}

// Returns the world just before each event, and then the world in the morning.
pub fn play_forward(timeline: [Event], mishap: Fact) -> List<World> {
  proved require makes_sense(timeline) and sole_mishap(timeline) == mishap
  claim result.size == timeline.size + 1

  // It starts from an ordinary evening and one mishap, and only the events change anything.
  claim every fact: Fact {
    result[0].has(fact) == (fact.kind == :ordinary or fact == mishap)
  }

  claim every i in 0..timeline.size { result[i + 1] == result[i].given(timeline[i].makes) }
  claim every i in 0..timeline.size { is_step(result[i], timeline[i], result[i + 1]) }

  // Each event's requirements are met beforehand, and it ends in the opening picture.
  claim every i in 0..timeline.size {
    every fact in timeline[i].needs { result[i].has(fact) }
  }

  claim every fact in morning { result[timeline.size].has(fact) }

  proof needs_hold(timeline, mishap)
  var worlds: List<World> = [evening_of(mishap)]
  for i, event in timeline {
    invariant worlds.size == i + 1
    invariant every j in 0..i { is_step(worlds[j], timeline[j], worlds[j + 1]) }
    invariant every j in 0..=i {
      every fact: Fact {
        worlds[j].has(fact)
          == ((fact.kind != :mishap or fact == mishap) and holds_after(timeline, j, fact))
      }
    }

    prove is_one_place_each(event.makes) by { all_are_sensible() }
    worlds.push(worlds[i].given(event.makes))
  }

  worlds
}

fn evening_of(mishap: Fact) -> World {
  proved require mishap.kind == :mishap
  claim every fact: Fact {
    result.has(fact) == (fact.kind == :ordinary or fact == mishap)
  }

  proof mishaps_are_pips()
  World().given([mishap])
}

// With no other loose end, nothing is left on trust, and no other mishap is needed.
proof fn needs_hold(timeline: [Event], mishap: Fact) {
  require makes_sense(timeline) and sole_mishap(timeline) == mishap
  claim every i in 0..timeline.size {
    every fact in timeline[i].needs {
      (fact.kind != :mishap or fact == mishap) and holds_after(timeline, i, fact)
    }
  }

  prove every fact: Fact { fact.kind != :mishap or not is_explained(timeline, fact) } by {
    all_are_sensible()
  }

  prove every i in 0..timeline.size {
    every fact in timeline[i].needs {
      is_needed(timeline, fact) and not is_on_trust(timeline, fact)
    }
  }

  prove every i in 0..timeline.size { are_ready(timeline, i, timeline[i].needs) }
}
