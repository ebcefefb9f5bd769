import ./facts { morning }

test "an event says where each thing was before it moves it, and moves it to one place" {
  for event in Event.all {
    for thing in Thing.all {
      before = event.needs.count(fact => fact.thing == thing)
      after = event.makes.count(fact => fact.thing == thing)
      expect after <= before <= 1
    }
  }
}

test "nothing happens on an ordinary evening, and all that happens is odd" {
  for event in Event.all {
    expect event.needs.any(fact => fact.kind != :ordinary)
    expect event.makes.all(fact => fact.kind == :odd)
  }
}

test "there is a choice of causes for every fact that can need one" {
  for fact in Fact.all {
    is_needed = morning.has(fact) or Event.all.any(event => event.needs.has(fact))
    if is_needed and fact.kind == :odd { expect causes_of(fact).size >= 2 }
  }
}
