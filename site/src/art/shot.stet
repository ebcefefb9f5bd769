// A shot is all that one picture shows: the light, who stands where, and what the camera sees.
import ../rules/facts { Fact, morning }
import ../rules/world { World }
import ./camera { Camera, framing }
import ./marks { Pose, mark }

pub type Light = dusk | night | morning

pub data Shot { light: Light, poses: List<Pose>, camera: Camera = Camera {} }

pub fn is_afloat(fact: Fact) -> Bool {
  fact is :piano_afloat | :goat_adrift | :rivals_adrift | :car_afloat
}

pub fn Shot.is_flooded(self) -> Bool {
  @poses.any(pose => pose.fact == :flood or is_afloat(pose.fact))
}

// Things are listed from the back of the stage to the front.
fn on_their_marks(facts: [Fact]) -> List<Pose> {
  facts.sorted_by(fact => Int(fact.thing)).map(mark)
}

// Shows all the facts at once in an otherwise ordinary town, whatever hours they belong to.
pub fn tableau(facts: [Fact]) -> Shot {
  shown: List<Fact> = if facts.has(:goat_in_car) and not facts.has(:car_on_bank) {
    facts + [Fact.car_on_bank]
  } else {
    facts
  }

  if facts.all(fact => morning.has(fact)) {
    // Where the others wake up depends on the tale, so the morning leaves them out.
    return Shot {
      light: :morning,
      poses: on_their_marks(shown + [Fact.palm_upright, Fact.bell_silent]),
    }
  }

  light: Light = if facts.all(fact => fact.kind == :mishap) { :dusk } else { :night }
  Shot { light, poses: on_their_marks(World().given(shown).facts) }
}

pub fn close_up(fact: Fact) -> Shot {
  subjects: List<Pose> = if fact.kind == :mishap { [mark(fact), pip] } else { [mark(fact)] }
  Shot { ..tableau([fact]), camera: framing(subjects) }
}

// Pip stays here, beside the riverbed, wherever her mishap goes.
pub const pip = Pose { fact: :sneeze, x: 670, y: 792, percent: 120, tilt: 0 }

test "the goat is never shown in the car without the car" {
  cars = tableau([:goat_in_car, :flood]).poses.filter(pose => pose.fact.thing == :car)
  expect cars.map(pose => pose.fact) == [:car_on_bank]
}

expect tableau([:piano_afloat]).is_flooded() and not tableau([:piano_in_square]).is_flooded()
expect close_up(:kite).light == :dusk and not close_up(:kite).is_flooded()
