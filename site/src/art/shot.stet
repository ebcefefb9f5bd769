// A shot is all that one picture shows: the light, who stands where, and what the camera sees.
import ../rules/events { Event }
import ../rules/facts { Fact, is_one_place_each, morning }
import ../rules/tale { Tale }
import ../rules/timeline { is_needed }
import ../rules/world { World }
import ./camera { Camera, framing }
import ./cues
import ./marks { Pose, is_one_pose_each, mark, pip_during }

pub type Light = dusk | night | morning

pub type Shot {
  pub light: Light,
  pub readonly poses: List<Pose>,  // From back to front.
  pub camera: Camera,
  pub noise: Text? = none,
}
  // No picture shows a thing in two places.
  claim is_one_pose_each(@poses)

pub fn Shot.new(light: Light, poses: [Pose], camera: Camera) -> Shot {
  proved require is_one_pose_each(poses)

  Shot { light, poses: poses.sorted_by(pose => Int(pose.fact.thing)), camera }
}

pub spec fn draws(shot: Shot, fact: Fact) -> Bool {
  any pose in shot.poses { pose.fact == fact }
}

pub fn is_afloat(fact: Fact) -> Bool {
  fact is :piano_afloat | :goat_adrift | :rivals_adrift | :car_afloat
}

pub fn Shot.is_flooded(self) -> Bool { @poses.any(pose => pose.fact == :flood) }

// What the fact can't be drawn without.
fn support_of(fact: Fact) -> Fact? {
  if fact == :goat_in_car { return :car_on_bank }
  if is_afloat(fact) { :flood } else { none }
}

// Each thing is in one place, and none is off elsewhere while a fact needs it as its support.
fn fit_one_picture(facts: [Fact]) -> Bool {
  is_one_place_each(facts) and facts.all(fact => has_room_for(support_of(fact), facts))
}

// A thing that's only in its ordinary place can be brought on from there.
fn has_room_for(support: Fact?, facts: [Fact]) -> Bool {
  facts.all(fact => fact.thing != support?.thing or fact.kind == :ordinary or fact == support)
}

// The fact is one of these, or one of them can't be drawn without it.
spec fn is_implied(fact: Fact, facts: [Fact]) -> Bool {
  facts.has(fact)
    or (fact == :car_on_bank and facts.has(:goat_in_car))
    or (fact == :flood and facts.any(is_afloat))
}

// Adds what the facts can't be drawn without, and the fixtures that are always in view.
fn with_setting(facts: [Fact]) -> List<Fact> {
  proved require fit_one_picture(facts)
  claim is_one_place_each(result)
  claim every fact in facts { fact.kind == :ordinary or result.has(fact) }
  claim every fact in result { fact.kind == :ordinary or is_implied(fact, facts) }

  var shown: List<Fact> = facts
  for fact in facts {
    invariant is_one_place_each(shown)
    invariant every given in facts { given.kind == :ordinary or shown.has(given) }
    invariant every other in shown { is_implied(other, facts) }

    if support_of(fact) is some(support) { bring_on(edit shown, support) }
  }

  for fixture in [Fact.palm_upright, Fact.bell_silent] {
    if not shown.any(fact => fact.thing == fixture.thing) { shown.push(fixture) }
  }

  shown
}

fn bring_on(edit shown: List<Fact>, support: Fact) {
  proved require is_one_place_each(shown) and has_room_for(support, shown)
  claim is_one_place_each(shown)
  claim every fact: Fact {
    is_replaced = fact.thing == support.thing and fact.kind == :ordinary
    shown.has(fact) == (fact == support or ((old shown).has(fact) and not is_replaced))
  }

  shown.retain(fact => fact.thing != support.thing or fact.kind != :ordinary)
  if not shown.has(support) { shown.push(support) }
}

// Shows all the facts at once.
pub fn tableau(facts: [Fact]) -> Shot {
  proved require fit_one_picture(facts)
  claim every fact in facts { fact.kind == :ordinary or draws(result, fact) }
  claim every pose in result.poses { pose.fact.kind == :ordinary or is_implied(pose.fact, facts) }

  light: Light = if facts.all(fact => morning.has(fact)) {
    :morning
  } else if facts.any(fact => fact.kind == :odd) {
    :night
  } else {
    :dusk
  }

  Shot(light, with_setting(facts).map(mark), Camera {})
}

// Whether a loose end has something that the fact shows, at an earlier point of its night.
fn is_later(fact: Fact, loose: [Fact]) -> Bool {
  support = support_of(fact) else fact
  loose.any(other => other.is_earlier_than(fact) or other.is_earlier_than(support))
}

fn earliest_of(loose: [Fact]) -> List<Fact> {
  claim every fact: Fact {
    result.has(fact) == (loose.has(fact) and not is_later(fact, loose))
  }

  claim fit_one_picture(result)

  // A support is the last place that its thing gets to.
  prove every fact: Fact {
    if support_of(fact) is some(support) {
      every other: Fact { not support.is_earlier_than(other) }
    }
  }

  loose.filter(fact => not is_later(fact, loose))
}

// The unexplained facts that are left out of the town, and get a frame each.
pub fn later_facts(tale: Tale) -> List<Fact> {
  claim every fact in tale.unexplained() { result.has(fact) == is_later(fact, tale.loose_ends()) }

  tale.unexplained().filter(fact => is_later(fact, tale.loose_ends()))
}

// The town wound back as far as the tale goes: its earliest loose ends, and whatever is home again.
pub fn wound_back(tale: Tale) -> Shot {
  // Every unexplained fact is either in the town or in a frame, and never in both.
  claim every fact in tale.unexplained() { draws(result, fact) != later_facts(tale).has(fact) }

  tableau(with_those_at_home(earliest_of(tale.loose_ends()), needed_at_home(tale)))
}

fn needed_at_home(tale: Tale) -> List<Fact> {
  claim is_one_place_each(result) and every fact in result { fact.kind == :ordinary }

  World().facts.filter(fact => is_needed(tale.events, fact))
}

// Adds each thing that's at home, unless the town has it somewhere else.
fn with_those_at_home(away: [Fact], at_home: [Fact]) -> List<Fact> {
  proved require fit_one_picture(away) and is_one_place_each(at_home)
  proved require every fact in at_home { fact.kind == :ordinary }
  claim fit_one_picture(result)
  claim every fact: Fact { fact.kind == :ordinary or result.has(fact) == away.has(fact) }

  away + at_home.filter(fact => not away.any(other => other.thing == fact.thing))
}

pub fn close_up(fact: Fact) -> Shot {
  claim fact.kind == :ordinary or draws(result, fact)

  subjects: List<Pose> = if fact.kind == :mishap {
    [mark(fact), pip_during(fact), riverbed]
  } else {
    [mark(fact)]
  }

  Shot { ..tableau([fact]), camera: framing(subjects) }
}

// What the mishap sets off is at dusk, and all else is at night. Once night has fallen it stays,
// which matters if a scene has been moved.
fn light_of(event: Event, light_before: Light) -> Light {
  is_set_off_by_mishap = event.needs.any(fact => fact.kind == :mishap)
  if is_set_off_by_mishap and light_before != :night { :dusk } else { :night }
}

// The height of an event, given what was true just before it.
pub fn climax(event: Event, before: [Fact], light_before: Light) -> Shot {
  proved require is_one_place_each(before)

  cast = cues.cast(event)
  bystanders = before.filter(
    fact => fact.kind != :mishap and not cast.any(pose => pose.fact.thing == fact.thing)
  )
  light = light_of(event, light_before)
  Shot { ..Shot(light, bystanders.map(mark) + cast, framing(cast)), noise: cues.noise(event) }
}

// An event by itself. It shows only what the event needs, so it's true of any tale.
pub fn illustration(event: Event) -> Shot {
  prove do_all_needs_fit
  prove every other: Event { Event.all.has(other) }
  climax(event, with_setting(event.needs), :dusk)
}

// The build works this out, so that the prover needn't go through the table.
const do_all_needs_fit = Event.all.all(event => fit_one_picture(event.needs))

// A mishap is framed with the dry riverbed in view.
const riverbed = Pose { fact: :river_dry, x: 720, y: 850, percent: 100, tilt: 0 }

test "the goat is never shown in the car without the car" {
  cars = tableau([:goat_in_car, :flood]).poses.filter(pose => pose.fact.thing == :car)
  expect cars.map(pose => pose.fact) == [:car_on_bank]
}

expect tableau([:piano_afloat]).is_flooded() and not tableau([:piano_in_square]).is_flooded()
expect close_up(:kite).light == :dusk and not close_up(:kite).is_flooded()
expect illustration(:last_words).is_flooded()
