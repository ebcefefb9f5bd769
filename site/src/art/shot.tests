import ../rules/facts { Thing }
import ../rules/samples { rolled }

// Where the fact has the thing.
fn place_of(thing: Thing, fact: Fact) -> Fact? {
  if fact.thing == thing { return fact }
  if thing == :car and fact == :goat_in_car { :car_on_bank } else { none }
}

// This tells the time by finishing the tale and playing it forward, and not by the table's order.
test "a fact is framed just when another has one of its things earlier in the night" (
  dice: [(u8, u8); 28],
) {
  set_time_limit(120s)
  worlds = rolled(dice).played_forward() else panic("unfinished")
  for count in 0..7 {
    so_far = rolled(dice[..count])
    facts = so_far.unexplained()
    var expected = Set<Fact>()
    for thing in Thing.all {
      arrivals = facts.filter_map(fact => {
        place = try place_of(thing, fact)
        (worlds.find_where(world => world.has(place)) else panic("it never happens"), fact)
      })

      first = arrivals.map(arrival => arrival.0).min() else continue
      for (minute, fact) in arrivals {
        if minute > first { expected.add(fact) }
      }
    }

    expect later_facts(so_far) == facts.filter(fact => expected.has(fact))
  }
}
