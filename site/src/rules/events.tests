import ./facts { morning }

test "an event says where each thing was before it moves it, and moves it to one place" {
  for event in Event.all {
    for thing in Thing.all {
      before = event.needs.count(fact => fact.thing == thing)
      after = event.makes.count(fact => fact.thing == thing)
      expect after <= before <= 1
    }
  }
}

test "an event moves a thing only forward through the table of facts" {
  for event in Event.all {
    for made in event.makes { expect event.needs.any(need => need.is_earlier_than(made)) }
  }
}

test "nothing happens on an ordinary evening, and all that happens is odd" {
  for event in Event.all {
    expect event.needs.any(fact => fact.kind != :ordinary)
    expect event.makes.all(fact => fact.kind == :odd)
  }
}

test "there is a choice of causes for every fact that can need one" {
  for fact in Fact.all {
    is_needed = morning.has(fact) or Event.all.any(event => event.needs.has(fact))
    if is_needed and fact.kind == :odd { expect causes_of(fact).size >= 2 }
  }
}

test "the palm and the car end where the opening picture has them" {
  (fact, support) =
    each((Fact.piano_in_palm, Fact.palm_laden), (Fact.goat_in_car, Fact.car_on_bank))
  expect causes_of(fact).all(event => event.needs.has(support) or event.makes.has(support))
  expect not Event.all.any(event => event.needs.has(support) and event.changes(support.thing))
}
