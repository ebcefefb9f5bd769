import ./records { mishaps }
import ./samples { kite_night, rolled, told }

test "every cause of the morning's facts is on offer at first" {
  expect Tale().loose_ends() == morning
  for fact in morning { expect Tale().offers(fact) == causes_of(fact) }
}

test "a clever cause accounts for two facts" {
  expect Tale().explained_by(:life_raft) == [:piano_in_palm, :engaged]
  expect Tale().raised_by(:life_raft) == [:piano_afloat, :rivals_adrift]
}

test "a need that's already loose or explained isn't raised again" {
  expect told([:high_water]).raised_by(:last_dance) == []
  expect told([:high_water, :cloudburst]).raised_by(:shunt) == [:piano_in_square, :car_rolling]
}

test "a cause is refused if it explains nothing, or has been chosen already" {
  expect retell([:picnic]) is none
  expect retell([:speech, :speech]) is none
}

test "what isn't offered is given a reason" {
  tale = told([:speech, :floating_gate])
  expect tale.offers(:flood) == [:cloudburst, :fire_drill, :top_note]
  expect tale.ruled_out(:flood) == [(:sluice_rope, :own_cause)]
  expect told([:duet]).ruled_out(:goat_in_car).has((:eviction, :dead_end(:duet)))
}

test "a tale plays forward only when its last odd fact is explained" {
  backward = kite_night.reversed()
  expect told(backward[..7]).played_forward() is none
  expect told(backward).mishap() == :kite
  expect told(backward).played_forward()?.size == 9
}

test "however someone plays, every odd fact has a cause, and it ends in a flood and the morning" (
  dice: [u8; 40],
) {
  set_time_limit(120s)
  var tale = Tale()
  while tale.mishap() is none {
    options = tale.unexplained().map(fact => tale.offers(fact))
    expect options.all(causes => not causes.is_empty())
    turn = tale.choices.size
    causes = options[Int(dice[2 * turn]) % options.size]
    tale = tale.with_cause(causes[Int(dice[2 * turn + 1]) % causes.size]) else panic("refused")
  }

  // This is a second way to play forward, with one slot for each thing.
  var town = Map.of(World().facts, fact => (fact.thing, fact))
  town[:child] = tale.mishap() else panic("unfinished")
  for event in tale.events {
    expect event.needs.all(fact => town.get(fact.thing) == fact)
    for fact in event.makes { town[fact.thing] = fact }
  }

  expect (morning + [Fact.flood, Fact.car_on_bank, Fact.palm_laden]).all(
    fact => town.get(fact.thing) == fact
  )
}

test "the palm can't be bent from under the piano" {
  expect retell([:high_water, :speech, :tow_rope]) is none
  expect told([:last_words]).offers(:piano_in_palm) == [:catapult]
}

test "no cause is held back that fits: a finished tale can be reached in any order" (
  dice: [(u8, u8); 20],
  order: [u8; 20],
) {
  set_time_limit(120s)
  goal = rolled(dice)
  var tale = Tale()
  for turn in 0..goal.choices.size {
    facts = tale.unexplained()
    fact = facts[Int(order[turn]) % facts.size]
    cause = goal.choices.first_where(event => event.makes.has(fact)) else panic("nothing made it")
    tale = tale.with_cause(cause) else panic("it wasn't offered")
  }

  expect goal.mishap() is not none and tale.mishap() == goal.mishap()
}

test "a cause is offered just when it doesn't clash, and the search finds a night for it" (
  dice: [(u8, u8); 8],
  length: u8,
) {
  set_time_limit(120s)
  tale = rolled(dice[..Int(length) % 8])
  for cause in tale.unexplained().flat_map(causes_of) {
    is_found =
      clash(tale.choices, cause) is none and find_whole_night(tale.choices + [cause]) is not none
    expect is_found == (tale.with_cause(cause) is not none)
  }
}

test "following a mishap's hints finishes in its number, whichever loose ends are picked" (
  dice: [(u8, u8); 6],
  length: u8,
  order: [u8; 20],
) {
  set_time_limit(120s)
  start = rolled(dice[..Int(length) % 7])
  for mishap in mishaps {
    best = start.best_possible(mishap) else continue
    var tale = copy start
    while tale.mishap() is none {
      facts = tale.unexplained()
      fact = facts[Int(order[tale.choices.size]) % facts.size]
      cause = tale.hint(mishap, fact) else panic("there's no hint")
      tale = tale.with_cause(cause) else panic("it wasn't offered")
    }

    expect tale.mishap() == mishap and tale.choices.size == best
  }
}

// Drops whatever nothing needs, until all that's left is needed. The page builds up instead.
fn still_needed(events: [Event]) -> List<Event> {
  wanted = morning + events.flat_map(event => event.needs)
  needed = events.filter(event => event.makes.any(fact => wanted.has(fact)))
  if needed.size == events.size { needed } else { still_needed(needed) }
}

test "taking a cause out keeps just what's needed, as a player would choose it afresh" (
  dice: [(u8, u8); 16],
  length: u8,
) {
  set_time_limit(120s)
  before = rolled(dice[..Int(length) % 17])
  for cause in before.choices {
    staying = still_needed(before.choices.filter(event => event != cause))
    var afresh = Tale()
    for _ in staying {
      next = staying.first_where(event => not afresh.explained_by(event).is_empty())
        else panic("what stays explains nothing")
      afresh = afresh.with_cause(next) else panic("it wasn't offered")
    }

    after = before.without(cause)
    expect after.choices == afresh.choices and after.loose_ends() == afresh.loose_ends()
    expect after.mishap() is none
  }
}

test "a cause stays if another still needs it, and then follows that one" {
  before = told([:life_raft, :clean_sweep, :reflection, :floating_gate, :mother])
  expect before.without(:life_raft).choices == [:mother, :floating_gate]
  expect before.without(:mother).choices == before.choices[..4]
  expect before.without(:floating_gate).unexplained().has(:goat_loose)
}

test "an event can't pass its cause, whatever uses up what it needs, or either end of the night" {
  usual = told(samples.nine_causes)
  expect usual.events == [
    :lantern, :tangle, :cloudburst, :floating_gate, :reflection, :clean_sweep, :alarm_clock,
    :mother, :life_raft,
  ]

  var movable = List<Event>()
  for at, event in usual.events {
    if usual.swapped(at, at + 1) is not none { movable.push(event) }
  }

  expect movable == [:tangle, :clean_sweep, :mother]
  expect usual.swapped(0, -1) is none and Tale().swapped(0, 0) is none
}

test "an order has to have each of the tale's events once, and no other" {
  usual = told(samples.nine_causes)
  expect usual.reordered(usual.events) == usual
  expect usual.reordered([]) is none and usual.reordered(usual.events[..8]) is none
  expect usual.reordered(usual.events + [:life_raft]) is none

  // These two make sense, but aren't this tale.
  expect usual.reordered(usual.events + [:wet_yeast]) is none
  expect usual.reordered(usual.events[..6] + [:salute] + usual.events[7..]) is none
}
