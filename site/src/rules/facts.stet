// Everything that can be true in the town of Santa Seca on the night of the flood.

// Each thing is in one state, and so in one place, at a time. The two rivals count as one thing,
// since neither will let the other out of sight. They are drawn in this order.
pub table Thing | label: Str {
  river         | "the river"
  bell          | "the bell"
  rockets       | "the fireworks"
  dough         | "the dough"
  mayor         | "the mayor"
  palm          | "the palm"
  piano         | "the piano"
  goat          | "the goat"
  car           | "the car"
  rivals        | "Inés and Bruno"
  bees          | "the bees"
  child         | "Pip"
}

// An ordinary fact is true on any evening. An odd one has to be explained. A mishap is the sort of
// thing that just happens, and a tale is allowed one.
pub type Kind = ordinary | odd | mishap

// A thing's facts are listed in the order that it can go through them in a night.
pub table Fact     | thing: Thing | kind: Kind | sentence: Str {
  piano_in_hall    | :piano       | :ordinary  | "The piano is in the dance hall"
  piano_in_square  | :piano       | :odd       | "The piano is out in the square"
  piano_afloat     | :piano       | :odd       | "The piano is afloat"
  piano_in_palm    | :piano       | :odd       | "A piano is in the palm tree"
  goat_penned      | :goat        | :ordinary  | "The goat is in her pen"
  goat_loose       | :goat        | :odd       | "The goat is loose in the square"
  goat_in_belfry   | :goat        | :odd       | "The goat is up the bell tower"
  goat_adrift      | :goat        | :odd       | "The goat is adrift in a tub"
  goat_in_palm     | :goat        | :odd       | "The goat is up the palm tree"
  goat_in_car      | :goat        | :odd       | "A goat is in the mayor’s car"
  rivals_at_home   | :rivals      | :ordinary  | "The enemies are at home"
  quarrel          | :rivals      | :odd       | "The enemies are arguing in the square"
  rivals_in_belfry | :rivals      | :odd       | "The enemies are up the bell tower"
  rivals_adrift    | :rivals      | :odd       | "The enemies are in the river"
  rivals_in_dough  | :rivals      | :odd       | "The enemies are stuck in dough"
  engaged          | :rivals      | :odd       | "Two enemies are engaged"
  car_parked       | :car         | :ordinary  | "The car is parked on the hill"
  car_rolling      | :car         | :odd       | "The car is rolling downhill"
  car_afloat       | :car         | :odd       | "The car is afloat"
  car_on_bank      | :car         | :odd       | "The car is stuck on the riverbank"
  mayor_asleep     | :mayor       | :ordinary  | "The mayor is asleep on his terrace"
  mayor_awake      | :mayor       | :odd       | "The mayor is actually awake"
  mayor_in_square  | :mayor       | :odd       | "The mayor is in the square"
  mayor_at_dam     | :mayor       | :odd       | "The mayor is up at the dam"
  mayor_on_bank    | :mayor       | :odd       | "The mayor is on the riverbank"
  palm_upright     | :palm        | :ordinary  | "The palm is standing quietly"
  palm_bent        | :palm        | :odd       | "The palm is bent double"
  palm_laden       | :palm        | :odd       | "The palm is holding a piano up"
  river_dry        | :river       | :ordinary  | "The riverbed is dry"
  flood            | :river       | :odd       | "The river is in flood"
  bell_silent      | :bell        | :ordinary  | "The bell is silent"
  bell_ringing     | :bell        | :odd       | "The bell is ringing"
  bees_in_hive     | :bees        | :ordinary  | "The bees are in their hive"
  swarm            | :bees        | :odd       | "The bees are swarming"
  rockets_crated   | :rockets     | :ordinary  | "The fireworks are in their crate"
  fireworks        | :rockets     | :odd       | "The fireworks are going off"
  dough_in_bowl    | :dough       | :ordinary  | "The dough is in its bowl"
  dough_loose      | :dough       | :odd       | "A giant dough is at large"
  sandwich         | :child       | :mishap    | "Pip drops a jam sandwich"
  kite             | :child       | :mishap    | "Pip lets go of a kite"
  ball             | :child       | :mishap    | "Pip miskicks a ball"
  sneeze           | :child       | :mishap    | "Pip sneezes"
  sandwich_eaten   | :child       | :odd       | "Pip’s sandwich has been eaten"
  kite_caught      | :child       | :odd       | "Pip’s kite is caught in the bell"
}

// Whether both are about one thing, and this is the earlier point of its night.
pub fn Fact.is_earlier_than(self, other: Fact) -> Bool {
  @thing == other.thing and Int(self) < Int(other)
}

// These are the facts of the opening picture, which every tale has to end with.
pub const morning: List<Fact> = [:piano_in_palm, :goat_in_car, :engaged]

// No thing is in two places.
pub fn is_one_place_each(facts: [Fact]) -> Bool {
  facts.all(fact => facts.all(other => fact == other or fact.thing != other.thing))
}

expect is_one_place_each([:goat_loose, :flood])
expect not is_one_place_each([:goat_loose, :flood, :goat_in_car])

pub proof fn mishaps_are_pips() {
  claim every fact: Fact { fact.kind != :mishap or fact.thing == :child }
  claim every fact: Fact { fact.kind != :ordinary or fact.thing != :child }
}

test "each thing but Pip has exactly one place to be on an ordinary evening" {
  for thing in Thing.all {
    usual = Fact.all.count(fact => fact.thing == thing and fact.kind == :ordinary)
    expect usual == if thing == :child { 0 } else { 1 }
  }
}
