import ./samples { kite_night }

test "a new fact replaces the old one about its thing, and no other" {
  world = World().given([:goat_loose])
  expect world.facts.filter(fact => fact.thing == :goat) == [:goat_loose]
  expect world.facts.filter(fact => fact.kind != :ordinary) == [:goat_loose]
  expect world.facts.size == World().facts.size
}

test "played forward, the piano goes from the hall to the square, the river and the palm" {
  worlds = play_forward(kite_night, :kite)
  piano = worlds.flat_map(world => world.facts.filter(fact => fact.thing == :piano))
  expect piano[..5].all(fact => fact == :piano_in_hall)
  expect piano[5..] == [:piano_in_square, :piano_afloat, :piano_afloat, :piano_in_palm]
}
