// Everything that can happen. An event has no hour of its own: in one tale the flood frees the
// goat, and in another the goat lets out the flood.
import ./facts { Fact, Thing, is_one_place_each, morning }

// An event can happen when all that it `needs` is true. Each fact that it `makes` then replaces
// whatever was true of that thing.
pub table Event    | needs: [Fact]                                     | makes: [Fact] {
  // The piano gets about.
  high_water       | [:piano_afloat, :flood, :palm_upright]            | [:piano_in_palm, :palm_laden]
  catapult         | [:piano_in_square, :palm_bent]                    | [:piano_in_palm, :palm_laden]
  second_rise      | [:piano_in_square, :dough_loose, :flood, :palm_upright] | [:piano_in_palm, :palm_laden]
  rocket_piano     | [:piano_afloat, :fireworks, :palm_upright]        | [:piano_in_palm, :palm_laden]
  life_raft        | [:piano_afloat, :rivals_adrift, :palm_upright]    | [:piano_in_palm, :palm_laden, :engaged]
  eviction         | [:piano_afloat, :goat_in_palm, :car_on_bank, :palm_upright] | [:piano_in_palm, :palm_laden, :goat_in_car]
  last_dance       | [:piano_in_hall, :flood]                          | [:piano_afloat]
  clean_sweep      | [:piano_in_square, :quarrel, :flood]              | [:piano_afloat, :rivals_adrift]
  shunt            | [:piano_in_square, :car_rolling, :flood]          | [:piano_afloat, :car_afloat]
  anthem           | [:piano_in_hall, :mayor_awake]                    | [:piano_in_square, :mayor_in_square]
  dough_shove      | [:piano_in_hall, :dough_loose]                    | [:piano_in_square]
  reflection       | [:piano_in_hall, :goat_loose, :rivals_at_home]    | [:piano_in_square, :quarrel]

  // The palm is bent.
  current          | [:palm_upright, :flood]                           | [:palm_bent]
  tow_rope         | [:palm_upright, :car_afloat]                      | [:palm_bent, :car_on_bank]
  last_words       | [:palm_upright, :rivals_adrift]                   | [:palm_bent, :engaged]

  // The goat gets about.
  speech           | [:goat_loose, :car_on_bank]                       | [:goat_in_car]
  leap             | [:goat_in_belfry, :car_rolling]                   | [:goat_in_car, :car_on_bank]
  piracy           | [:goat_adrift, :car_afloat]                       | [:goat_in_car, :car_on_bank]
  mother           | [:goat_loose, :mayor_awake, :car_parked, :flood]  | [:goat_in_car, :car_on_bank, :mayor_on_bank]
  rescue           | [:goat_adrift, :quarrel, :car_on_bank]            | [:goat_in_car, :engaged]
  chase            | [:goat_loose, :swarm, :bell_silent]               | [:goat_in_belfry, :bell_ringing]
  high_ground      | [:goat_loose, :flood]                             | [:goat_in_belfry]
  dates            | [:goat_adrift, :palm_upright]                     | [:goat_in_palm]
  trampoline       | [:goat_loose, :dough_loose, :palm_upright]        | [:goat_in_palm]
  maiden_voyage    | [:goat_penned, :flood]                            | [:goat_adrift]
  picnic           | [:goat_penned, :sandwich]                         | [:goat_loose, :sandwich_eaten]
  floating_gate    | [:goat_penned, :flood]                            | [:goat_loose]
  sting            | [:goat_penned, :swarm]                            | [:goat_loose]
  fright           | [:goat_penned, :sneeze]                           | [:goat_loose]

  // The enemies are thrown together.
  misheard         | [:rivals_in_belfry, :bell_ringing]                | [:engaged]
  duet             | [:quarrel, :piano_in_square]                      | [:engaged]
  captive_audience | [:rivals_in_dough, :fireworks]                    | [:engaged]
  honey_bun        | [:quarrel, :swarm, :dough_loose]                  | [:engaged]
  race_upstairs    | [:quarrel, :flood]                                | [:rivals_in_belfry]
  complaint        | [:rivals_at_home, :bell_ringing, :goat_in_belfry] | [:rivals_in_belfry]
  plunge           | [:quarrel, :swarm, :flood]                        | [:rivals_adrift]
  standoff         | [:quarrel, :dough_loose]                          | [:rivals_in_dough]
  soft_landing     | [:rivals_at_home, :dough_loose, :car_rolling]     | [:rivals_in_dough]
  trespass         | [:rivals_at_home, :swarm, :dough_in_bowl]         | [:quarrel, :dough_loose]
  wrong_time       | [:rivals_at_home, :bell_ringing]                  | [:quarrel]

  // The car gets about.
  inspection       | [:car_parked, :mayor_awake, :flood]               | [:car_on_bank, :mayor_on_bank]
  short_cut        | [:car_rolling, :rockets_crated]                   | [:car_on_bank, :fireworks]
  launch           | [:car_rolling, :flood]                            | [:car_afloat]
  brick            | [:car_parked, :ball]                              | [:car_rolling]
  handbrake        | [:car_parked, :bell_ringing]                      | [:car_rolling]
  slipper          | [:car_parked, :mayor_asleep, :swarm]              | [:car_rolling, :mayor_awake]

  // The flood comes.
  sluice_rope      | [:river_dry, :goat_loose]                         | [:flood, :goat_adrift]
  cloudburst       | [:river_dry, :fireworks]                          | [:flood]
  fire_drill       | [:river_dry, :mayor_awake, :bell_ringing]         | [:flood, :mayor_at_dam]
  top_note         | [:river_dry, :quarrel, :bell_ringing]             | [:flood]

  // The town is stirred up.
  alarm_clock      | [:mayor_asleep, :bell_ringing]                    | [:mayor_awake]
  salute           | [:mayor_asleep, :fireworks]                       | [:mayor_awake]
  bless_you        | [:mayor_asleep, :sneeze]                          | [:mayor_awake]
  tangle           | [:bell_silent, :kite]                             | [:bell_ringing, :kite_caught]
  bullseye         | [:bell_silent, :fireworks]                        | [:bell_ringing]
  bell_rope        | [:bell_silent, :goat_loose]                       | [:bell_ringing]
  jam              | [:bees_in_hive, :sandwich]                        | [:swarm]
  own_goal         | [:bees_in_hive, :ball]                            | [:swarm]
  rising_damp      | [:bees_in_hive, :flood]                           | [:swarm]
  sleepless        | [:bees_in_hive, :bell_ringing]                    | [:swarm]
  lantern          | [:rockets_crated, :kite]                          | [:fireworks]
  distress         | [:rockets_crated, :mayor_awake, :flood]           | [:fireworks, :mayor_in_square]
  bunting          | [:rockets_crated, :goat_loose]                    | [:fireworks]
  unattended       | [:dough_in_bowl, :quarrel]                        | [:dough_loose]
  wet_yeast        | [:dough_in_bowl, :flood]                          | [:dough_loose]
  pinch            | [:dough_in_bowl, :rivals_at_home, :sneeze]        | [:dough_loose]
}

pub fn Event.changes(self, thing: Thing) -> Bool { @makes.any(fact => fact.thing == thing) }

// Whether this brings about something that the other event needs.
pub fn Event.causes(self, other: Event) -> Bool { @makes.any(fact => other.needs.has(fact)) }

// Every event that could bring the fact about, whether or not it would fit a given tale.
pub fn causes_of(fact: Fact) -> List<Event> {
  claim every event: Event { result.has(event) == event.makes.has(fact) }

  prove every event: Event { Event.all.has(event) }
  Event.all.filter(event => event.makes.has(fact))
}

// What the proofs need to know about the table. Nothing happens on an ordinary evening, every
// event makes something odd and nothing else, and none moves a thing to two places. An event moves
// a thing on from the one place where it needs it, and never undoes a fact of the morning.
pub proof fn all_are_sensible() {
  claim every event: Event { event.is_sensible() }

  prove is_table_sensible
  prove every event: Event { Event.all.has(event) }
}

fn Event.is_sensible(self) -> Bool {
  @needs.any(fact => fact.kind != :ordinary)
    and not @makes.is_empty()
    and @makes.all(fact => fact.kind == :odd)
    and is_one_place_each(@makes)
    and is_one_place_each(@needs)
    and @makes.all(fact => @needs.any(need => need.thing == fact.thing) and not @needs.has(fact))
    and not morning.any(fact => @needs.has(fact))
}

// The build works this out, which is far quicker than a proof for each row.
const is_table_sensible = Event.all.all(event => event.is_sensible())
