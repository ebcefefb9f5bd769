// A shot is all that one picture shows: the light, who stands where, and what the camera sees.
import ../rules/events { Event }
import ../rules/facts { Fact, morning }
import ../rules/tale { Tale }
import ../rules/timeline { is_needed }
import ./camera { Camera, framing }
import ./cues
import ./marks { Pose, mark }

pub type Light = dusk | night | morning

pub data Shot { light: Light, poses: List<Pose>, camera: Camera = Camera {}, noise: Text? = none }

pub spec fn draws(shot: Shot, fact: Fact) -> Bool {
  any pose in shot.poses { pose.fact == fact }
}

pub fn is_afloat(fact: Fact) -> Bool {
  fact is :piano_afloat | :goat_adrift | :rivals_adrift | :car_afloat
}

pub fn Shot.is_flooded(self) -> Bool { @poses.any(pose => pose.fact == :flood) }

pub fn back_to_front(poses: [Pose]) -> List<Pose> { poses.sorted_by(pose => Int(pose.fact.thing)) }

// Adds what the facts can't be drawn without, and the fixtures that are always in view.
fn with_setting(facts: [Fact]) -> List<Fact> {
  claim every fact in facts { fact.kind == :ordinary or result.has(fact) }

  var shown: List<Fact> = facts
  if facts.has(:goat_in_car) { bring_on(edit shown, :car_on_bank) }
  if facts.any(is_afloat) { bring_on(edit shown, :flood) }
  for fixture in [Fact.palm_upright, Fact.bell_silent] {
    if not facts.any(fact => fact.thing == fixture.thing) { shown.push(fixture) }
  }

  shown
}

fn bring_on(edit shown: List<Fact>, support: Fact) {
  claim every fact in old shown { fact.kind == :ordinary or shown.has(fact) }

  shown.retain(fact => fact.thing != support.thing or fact.kind != :ordinary)
  if not shown.has(support) { shown.push(support) }
}

// Shows all the facts at once, whatever hours they belong to.
pub fn tableau(facts: [Fact]) -> Shot {
  claim every fact in facts { fact.kind == :ordinary or draws(result, fact) }

  light: Light = if facts.all(fact => morning.has(fact)) {
    :morning
  } else if facts.any(fact => fact.kind == :odd) {
    :night
  } else {
    :dusk
  }

  Shot { light, poses: back_to_front(with_setting(facts).map(mark)) }
}

// The town wound back as far as the tale goes: its loose ends, and whatever is home again.
pub fn wound_back(tale: Tale) -> Shot {
  loose = tale.loose_ends()
  at_home = Fact.all.filter(fact => fact.kind == :ordinary and is_needed(tale.events, fact))
  tableau(loose + at_home.filter(fact => not loose.any(other => other.thing == fact.thing)))
}

pub fn close_up(fact: Fact) -> Shot {
  subjects: List<Pose> = if fact.kind == :mishap {
    [mark(fact), pip, riverbed]
  } else {
    [mark(fact)]
  }

  Shot { ..tableau([fact]), camera: framing(subjects) }
}

// The height of an event, given what was true just before it.
pub fn climax(event: Event, before: [Fact]) -> Shot {
  cast = cues.cast(event)
  bystanders = before.filter(
    fact => fact.kind != :mishap and not cast.any(pose => pose.fact.thing == fact.thing)
  )
  Shot {
    light: if event.needs.any(fact => fact.kind == :mishap) { :dusk } else { :night },
    poses: back_to_front(bystanders.map(mark) + cast),
    camera: framing(cast),
    noise: cues.noise(event),
  }
}

// An event by itself. It shows only what the event needs, so it's true of any tale.
pub fn illustration(event: Event) -> Shot { climax(event, with_setting(event.needs)) }

// A mishap is framed with the dry riverbed in view.
const riverbed = Pose { fact: :river_dry, x: 720, y: 850, percent: 100, tilt: 0 }

// Pip stays here, beside the riverbed, wherever her mishap goes.
pub const pip = Pose { fact: :sneeze, x: 670, y: 792, percent: 120, tilt: 0 }

test "the goat is never shown in the car without the car" {
  cars = tableau([:goat_in_car, :flood]).poses.filter(pose => pose.fact.thing == :car)
  expect cars.map(pose => pose.fact) == [:car_on_bank]
}

expect tableau([:piano_afloat]).is_flooded() and not tableau([:piano_in_square]).is_flooded()
expect close_up(:kite).light == :dusk and not close_up(:kite).is_flooded()
expect illustration(:last_words).is_flooded()
