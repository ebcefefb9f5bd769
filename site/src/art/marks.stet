// Where each fact is drawn on the stage.
import ../rules/facts { Fact, Thing }

// The fact decides what's drawn, and the rest says where its feet go. A tilt is in degrees.
pub data Pose { fact: Fact, x: Int, y: Int, percent: Int, tilt: Int, is_mirrored: Bool = false }

pub fn Pose.mirrored(self) -> Pose { Pose { ..self, is_mirrored: true } }

pub fn is_one_pose_each(poses: [Pose]) -> Bool {
  poses.all(pose => poses.all(other => pose == other or pose.fact.thing != other.fact.thing))
}

// The bent palm is the one figure that isn't above its own feet.
pub fn Pose.middle(self) -> Int {
  if @fact == :palm_bent { @x + 240 } else { @x }
}

pub fn Pose.left(self) -> Int { @middle() - size(@fact.thing).0 * @percent / 200 }
pub fn Pose.right(self) -> Int { @middle() + size(@fact.thing).0 * @percent / 200 }
pub fn Pose.top(self) -> Int { @y - size(@fact.thing).1 * @percent / 100 }

// The width and height that the camera makes room for. For the river, that's the dam.
table size(thing: Thing) -> (Int, Int) {
  :river   => (260, 170)
  :palm    => (560, 210)
  :bell    => (160, 110)
  :rockets => (200, 170)
  :dough   => (240, 140)
  :mayor   => (130, 170)
  :piano   => (180, 145)
  :goat    => (130, 130)
  :car     => (280, 110)
  :rivals  => (170, 200)
  :bees    => (130, 90)
  :child   => (90, 90)
}

pub fn mark(fact: Fact) -> Pose {
  claim result.fact == fact

  (x, y, percent, tilt) = spot(fact)
  Pose { fact, x, y, percent, tilt, is_mirrored: fact == :goat_in_car }
}

// A mishap's mark is where the sandwich, kite, ball or sneeze goes. Pip herself stays here, beside
// the riverbed.
pub fn pip_during(mishap: Fact) -> Pose {
  Pose { fact: mishap, x: 670, y: 792, percent: 110, tilt: 0 }
}

table spot(fact: Fact) -> (Int, Int, Int, Int) {
  :piano_in_hall                             => (813, 568, 38, 0)
  :piano_in_square                           => (800, 690, 85, 0)
  :piano_afloat                              => (720, 870, 105, -8)
  :piano_in_palm                             => (1000, 318, 125, 12)
  :goat_penned                               => (240, 695, 80, 0)
  :goat_loose                                => (600, 690, 90, 0)
  :goat_in_belfry                            => (552, 342, 62, 0)
  :goat_adrift                               => (230, 850, 100, 5)
  :goat_in_palm                              => (995, 296, 105, 0)
  :goat_in_car                               => (1350, 746, 135, -5)
  :rivals_at_home                            => (428, 590, 52, 0)
  :quarrel                                   => (480, 700, 92, 0)
  :rivals_in_belfry                          => (702, 342, 54, 0)
  :rivals_adrift                             => (470, 890, 100, 0)
  :rivals_in_dough                           => (500, 795, 100, -6)
  :engaged                                   => (385, 782, 125, 0)
  :car_parked                                => (1290, 462, 55, -30)
  :car_rolling                               => (1170, 545, 70, -32)
  :car_afloat                                => (1120, 880, 110, 6)
  :car_on_bank                               => (1300, 785, 135, -5)
  :mayor_asleep                              => (1410, 384, 58, 0)
  :mayor_awake                               => (1410, 384, 60, 0)
  :mayor_in_square                           => (905, 640, 72, 0)
  :mayor_at_dam                              => (240, 324, 48, 0)
  :mayor_on_bank                             => (1530, 770, 100, 0)
  :palm_upright or :palm_bent or :palm_laden => (960, 780, 100, 0)
  :river_dry or :flood                       => (200, 520, 100, 0)
  :bell_silent or :bell_ringing              => (628, 322, 100, 0)
  :bees_in_hive                              => (268, 570, 20, 0)
  :swarm                                     => (290, 520, 100, 0)
  :rockets_crated                            => (1110, 660, 85, 0)
  :fireworks                                 => (810, 250, 90, 10)
  :dough_in_bowl                             => (500, 570, 15, 0)
  :dough_loose                               => (560, 610, 90, 0)
  :sandwich or :sandwich_eaten               => (745, 790, 80, 14)
  :kite                                      => (770, 620, 100, 24)
  :kite_caught                               => (700, 270, 80, 40)
  :ball                                      => (770, 700, 100, 0)
  :sneeze                                    => (765, 700, 110, -8)
}
