// Playing a finished tale forward.
part of tale

// The world before each event of a finished tale, and then in the morning.
pub fn Tale.played_forward(self) -> List<World>? {
  claim (result is none) == (@mishap() is none)
  claim if result is some(worlds) { worlds.size == @events.size + 1 }

  // It starts from an ordinary evening and the one mishap.
  claim if result is some(worlds) {
    every fact: Fact {
      worlds[0].has(fact) == (fact.kind == :ordinary or fact == @mishap())
    }
  }

  // Only the events change anything.
  claim if result is some(worlds) {
    every i in 0..@events.size { is_step(worlds[i], @events[i], worlds[i + 1]) }
  }

  // Each event's requirements are met beforehand, and it ends in the opening picture.
  claim if result is some(worlds) {
    every i in 0..@events.size {
      every fact in @events[i].needs { worlds[i].has(fact) }
    }
  }

  claim if result is some(worlds) {
    every fact in morning { worlds[@events.size].has(fact) }
  }

  play_forward(@events, try @mishap())
}
