// A shot is all that one picture shows: the light, who stands where, and what the camera sees.
import ../rules/events { Event }
import ../rules/facts { Fact, is_one_place_each, morning }
import ../rules/tale { Tale }
import ../rules/timeline { is_needed }
import ./camera { Camera, framing }
import ./cues
import ./marks { Pose, is_one_pose_each, mark }

pub type Light = dusk | night | morning

pub type Shot {
  pub light: Light,
  pub readonly poses: List<Pose>,  // From back to front.
  pub camera: Camera,
  pub noise: Text? = none,
}
  // No picture shows a thing in two places.
  claim is_one_pose_each(@poses)

pub fn Shot.new(light: Light, poses: [Pose], camera: Camera) -> Shot {
  proved require is_one_pose_each(poses)

  Shot { light, poses: poses.sorted_by(pose => Int(pose.fact.thing)), camera }
}

pub spec fn draws(shot: Shot, fact: Fact) -> Bool {
  any pose in shot.poses { pose.fact == fact }
}

pub fn is_afloat(fact: Fact) -> Bool {
  fact is :piano_afloat | :goat_adrift | :rivals_adrift | :car_afloat
}

pub fn Shot.is_flooded(self) -> Bool { @poses.any(pose => pose.fact == :flood) }

// The goat can't be drawn in the car while the car is off somewhere else.
fn fit_one_picture(facts: [Fact]) -> Bool {
  is_car_away = facts.any(fact => fact.thing == :car and fact.kind == :odd and fact != :car_on_bank)
  is_one_place_each(facts) and not (facts.has(:goat_in_car) and is_car_away)
}

// Adds what the facts can't be drawn without, and the fixtures that are always in view.
fn with_setting(facts: [Fact]) -> List<Fact> {
  proved require fit_one_picture(facts)
  claim is_one_place_each(result)
  claim every fact in facts { fact.kind == :ordinary or result.has(fact) }

  var shown: List<Fact> = facts
  if facts.has(:goat_in_car) { bring_on(edit shown, :car_on_bank) }
  if facts.any(is_afloat) { bring_on(edit shown, :flood) }
  for fixture in [Fact.palm_upright, Fact.bell_silent] {
    invariant is_one_place_each(shown)

    if not shown.any(fact => fact.thing == fixture.thing) { shown.push(fixture) }
  }

  shown
}

fn bring_on(edit shown: List<Fact>, support: Fact) {
  proved require is_one_place_each(shown) and every fact in shown {
    fact.thing != support.thing or fact.kind == :ordinary or fact == support
  }

  claim is_one_place_each(shown)
  claim every fact: Fact {
    is_replaced = fact.thing == support.thing and fact.kind == :ordinary
    shown.has(fact) == (fact == support or ((old shown).has(fact) and not is_replaced))
  }

  shown.retain(fact => fact.thing != support.thing or fact.kind != :ordinary)
  if not shown.has(support) { shown.push(support) }
}

// Shows all the facts at once, whatever hours they belong to.
pub fn tableau(facts: [Fact]) -> Shot {
  proved require fit_one_picture(facts)
  claim every fact in facts { fact.kind == :ordinary or draws(result, fact) }

  light: Light = if facts.all(fact => morning.has(fact)) {
    :morning
  } else if facts.any(fact => fact.kind == :odd) {
    :night
  } else {
    :dusk
  }

  Shot(light, with_setting(facts).map(mark), Camera {})
}

// The town wound back as far as the tale goes: its loose ends, and whatever is home again.
pub fn wound_back(tale: Tale) -> Shot {
  loose = tale.loose_ends()
  at_home = Fact.all.filter(fact => fact.kind == :ordinary and is_needed(tale.events, fact))
  tableau(loose + at_home.filter(fact => not loose.any(other => other.thing == fact.thing)))
}

pub fn close_up(fact: Fact) -> Shot {
  subjects: List<Pose> = if fact.kind == :mishap {
    [mark(fact), pip, riverbed]
  } else {
    [mark(fact)]
  }

  Shot { ..tableau([fact]), camera: framing(subjects) }
}

// The height of an event, given what was true just before it.
pub fn climax(event: Event, before: [Fact]) -> Shot {
  proved require is_one_place_each(before)

  cast = cues.cast(event)
  bystanders = before.filter(
    fact => fact.kind != :mishap and not cast.any(pose => pose.fact.thing == fact.thing)
  )
  light: Light = if event.needs.any(fact => fact.kind == :mishap) { :dusk } else { :night }
  Shot { ..Shot(light, bystanders.map(mark) + cast, framing(cast)), noise: cues.noise(event) }
}

// An event by itself. It shows only what the event needs, so it's true of any tale.
pub fn illustration(event: Event) -> Shot {
  prove do_all_needs_fit
  prove every other: Event { Event.all.has(other) }
  climax(event, with_setting(event.needs))
}

const do_all_needs_fit = Event.all.all(event => fit_one_picture(event.needs))

// A mishap is framed with the dry riverbed in view.
const riverbed = Pose { fact: :river_dry, x: 720, y: 850, percent: 100, tilt: 0 }

// Pip stays here, beside the riverbed, wherever her mishap goes.
pub const pip = Pose { fact: :sneeze, x: 670, y: 792, percent: 120, tilt: 0 }

test "the goat is never shown in the car without the car" {
  cars = tableau([:goat_in_car, :flood]).poses.filter(pose => pose.fact.thing == :car)
  expect cars.map(pose => pose.fact) == [:car_on_bank]
}

expect tableau([:piano_afloat]).is_flooded() and not tableau([:piano_in_square]).is_flooded()
expect close_up(:kite).light == :dusk and not close_up(:kite).is_flooded()
expect illustration(:last_words).is_flooded()
