// A shot is all that one picture shows: the light, who stands where, and what the camera sees.
import ../rules/facts { Fact, morning }

pub type Light = dusk | night | morning

// The fact decides what's drawn, and the rest says where. A tilt is in degrees, clockwise.
pub data Pose { fact: Fact, x: Int, y: Int, percent: Int = 100, tilt: Int = 0 }

pub data Shot { light: Light, poses: List<Pose> }

pub fn morning_shot() -> Shot {
  Shot {
    light: :morning,
    poses: [
      Pose { fact: :palm_upright, x: 960, y: 780 },
      Pose { fact: :bell_silent, x: 628, y: 322 },
      Pose { fact: :piano_in_palm, x: 1000, y: 312, percent: 125, tilt: 12 },
      Pose { fact: :goat_in_car, x: 1310, y: 752, percent: 135, tilt: -5 },
      Pose { fact: :car_on_bank, x: 1300, y: 790, percent: 135, tilt: -5 },
      Pose { fact: :engaged, x: 500, y: 780, percent: 135 },
    ],
  }
}
