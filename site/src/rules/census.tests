// Lists every finished tale there is, and then answers each question by looking through the list.
import random
import ./events { Event, causes_of }
import ./facts { Fact }
import ./fit { clash }
import ./records { mishaps }
import ./samples { rolled, told }
import ./tale { Tale }
import ./timeline { loose_ends }

data Finished { mishap: Fact, causes: List<Event> }

fn all_finished_tales(chosen: [Event]) -> List<Finished> {
  loose = loose_ends(chosen)
  options = loose
    .filter(fact => fact.kind == :odd)
    .map(fact => causes_of(fact).filter(cause => clash(chosen, cause) is none))
  next = options.min_by(causes => causes.size)
    else return [Finished { mishap: loose[0], causes: chosen }]
  next.flat_map(cause => all_finished_tales(chosen + [cause]))
}

fn Finished.has_all(self, wanted: [Event]) -> Bool { wanted.all(cause => @causes.has(cause)) }

// The morning, every tale of one cause, and drawn ones of every length.
fn tales_to_try() -> List<Tale> {
  var dice = random.new(1), tales: List<Tale> = [Tale()]
  for cause in Tale().unexplained().flat_map(causes_of) { tales.push(told([cause])) }
  for turn in 0..150 {
    rolls = List.filled_by(2 + turn % 14, _ => (u8(dice.below(256)), u8(dice.below(256))))
    tales.push(rolled(rolls))
  }

  tales
}

test "each number and hint is what the list of all finished tales gives" {
  set_time_limit(5m)
  census = all_finished_tales([])
  for so_far in tales_to_try() {
    reachable = census.filter(finished => finished.has_all(so_far.choices))
    for mishap in mishaps {
      endings = reachable.filter(finished => finished.mishap == mishap)
      fewest = endings.map(finished => finished.causes.size).min()
      expect so_far.best_possible(mishap) == fewest
      shortest = endings.filter(finished => finished.causes.size == fewest)
      for fact in so_far.unexplained() {
        expect so_far.hint(mishap, fact)
          == causes_of(fact).first_where(cause => shortest.any(it => it.causes.has(cause)))
      }
    }
  }
}

test "a dead end blames the first choice that no finished tale has along with the cause" {
  set_time_limit(5m)
  census = all_finished_tales([])
  var blamed_early = 0
  for so_far in tales_to_try() {
    for (cause, misfit) in so_far.unexplained().flat_map(fact => so_far.ruled_out(fact)) {
      :dead_end(blamed) = misfit else continue
      var left = census.filter(finished => finished.causes.has(cause))
      for choice in so_far.choices {
        expect not left.is_empty()
        left.retain(finished => finished.causes.has(choice))
        if choice == blamed { break }
      }

      expect left.is_empty()
      if blamed != so_far.choices.last() { blamed_early += 1 }
    }
  }

  expect blamed_early > 20
}
