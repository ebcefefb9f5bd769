// The height of each event: the noise that it makes, and where its cast are at that instant.
import ../rules/events { Event }
import ../rules/facts { Fact }
import ./marks { Pose, is_one_pose_each, mark }

pub fn noise(event: Event) -> Str { cue(event).0 }

pub fn cast(event: Event) -> List<Pose> {
  claim is_one_pose_each(result)

  prove is_each_cast_once
  prove every other: Event { Event.all.has(other) }
  cue(event).1
}

// The build works this out, so that the prover needn't go through the table.
const is_each_cast_once = Event.all.all(event => is_one_pose_each(cue(event).1))

fn at(fact: Fact, x: Int, y: Int, percent: Int, tilt: Int = 0) -> Pose {
  Pose { fact, x, y, percent, tilt }
}

table cue(event: Event) -> (Str, List<Pose>) {
  :high_water       => ("Whoosh!", [at(:piano_afloat, 790, 380, 110, -10), at(:flood, 960, 600, 100)])
  :catapult         => ("Creeeak…", [mark(:palm_bent), at(:piano_in_square, 1290, 600, 105, 20)])
  :second_rise      => ("Blorp!", [at(:dough_loose, 800, 690, 210), at(:piano_in_square, 830, 420, 100, 14)])
  :rocket_piano     => ("Fwoosh!", [at(:piano_in_palm, 800, 520, 105, 28), at(:fireworks, 690, 620, 100, 35)])
  :life_raft        => ("Ahoy!", [mark(:piano_afloat), at(:engaged, 700, 724, 78, -8)])
  :eviction         => ("Boing!", [mark(:piano_in_palm), at(:goat_in_palm, 1230, 250, 110, 50)])
  :last_dance       => ("Slosh!", [at(:piano_afloat, 800, 630, 75, -12)])
  :clean_sweep      => ("Sploosh!", [at(:piano_afloat, 740, 730, 90, 18), at(:rivals_adrift, 530, 750, 95, -12)])
  :shunt            => ("Plonk!", [at(:piano_in_square, 690, 740, 90, -28), at(:car_rolling, 860, 740, 90, -8)])
  :anthem           => ("Pom pom!", [mark(:piano_in_square), at(:mayor_in_square, 680, 695, 90)])
  :dough_shove      => ("Squeeze!", [at(:dough_loose, 820, 590, 90), at(:piano_in_square, 715, 650, 70, -20)])
  :reflection       => ("Clonk!", [at(:piano_in_square, 800, 650, 75, 20), at(:goat_loose, 680, 660, 90, 22), at(:quarrel, 520, 650, 75)])
  :current          => ("Creeeak…", [mark(:palm_bent), at(:flood, 1200, 830, 100)])
  :tow_rope         => ("Twang!", [mark(:palm_bent), at(:car_afloat, 1340, 830, 120, -16)])
  :last_words       => ("Darling!", [mark(:palm_bent), at(:engaged, 1290, 830, 105, 8)])
  :speech           => ("Munch!", [mark(:car_on_bank), at(:goat_loose, 1200, 680, 110, 24)])
  :leap             => ("Meeeh!", [at(:goat_in_belfry, 760, 500, 80, 35), at(:car_rolling, 810, 660, 90)])
  :piracy           => ("Arrr!", [at(:goat_adrift, 880, 850, 105, -10), mark(:car_afloat)])
  :mother           => ("Mother!", [at(:car_rolling, 760, 700, 105), at(:mayor_awake, 766, 660, 85).mirrored(), at(:goat_in_car, 850, 665, 95).mirrored()])
  :rescue           => ("Heave!", [at(:goat_adrift, 300, 840, 105, -12), at(:engaged, 480, 790, 100, -8)])
  :chase            => ("Bong!", [mark(:bell_ringing), at(:goat_in_belfry, 560, 340, 66, 14), at(:swarm, 470, 330, 75)])
  :high_ground      => ("Clip clop!", [at(:goat_loose, 562, 440, 72, -75)])
  :dates            => ("Hup!", [at(:goat_in_palm, 965, 480, 100, -70)])
  :trampoline       => ("Boing!", [at(:dough_loose, 660, 680, 100), at(:goat_loose, 780, 520, 95, -40)])
  :maiden_voyage    => ("Ahoy!", [at(:goat_adrift, 235, 720, 85, -8)])
  :picnic           => ("Chomp!", [mark(:sandwich), at(:goat_loose, 850, 785, 110, -20).mirrored()])
  :floating_gate    => ("Splish!", [at(:goat_loose, 380, 720, 85, -6), at(:flood, 240, 790, 100)])
  :sting            => ("Yeowch!", [at(:goat_loose, 350, 620, 85, -25), at(:swarm, 230, 640, 85)])
  :fright           => ("Meeeh!", [at(:goat_loose, 350, 640, 85, -25), at(:sneeze, 550, 690, 110, -8)])
  :misheard         => ("WHAT?", [mark(:bell_ringing), at(:engaged, 700, 342, 58)])
  :duet             => ("Plinky plonk!", [mark(:piano_in_square), at(:engaged, 640, 705, 92)])
  :captive_audience => ("Ooooh!", [mark(:rivals_in_dough), at(:fireworks, 720, 680, 90, 16)])
  :honey_bun        => ("Mmmm!", [at(:engaged, 460, 715, 95), at(:dough_loose, 670, 715, 90), at(:swarm, 680, 630, 90)])
  :race_upstairs    => ("Me first!", [at(:quarrel, 628, 580, 62, -8)])
  :complaint        => ("QUIET!", [mark(:bell_ringing), mark(:goat_in_belfry), mark(:rivals_in_belfry)])
  :plunge           => ("Jump!", [at(:quarrel, 480, 810, 95, 24), at(:swarm, 370, 700, 100)])
  :standoff         => ("Glomp!", [mark(:quarrel), at(:dough_loose, 640, 715, 115, -8)])
  :soft_landing     => ("Flump!", [mark(:rivals_in_dough), at(:car_rolling, 730, 660, 85)])
  :trespass         => ("Out! Out!", [at(:swarm, 460, 530, 80), at(:quarrel, 400, 660, 75), at(:dough_loose, 550, 600, 62)])
  :wrong_time       => ("Fourteen!", [at(:quarrel, 470, 620, 90), mark(:bell_ringing)])
  :inspection       => ("Squelch!", [mark(:car_on_bank), at(:mayor_awake, 1330, 740, 105).mirrored()])
  :short_cut        => ("Kaboom!", [at(:car_rolling, 1160, 680, 95, 10), at(:fireworks, 1090, 610, 90, -16)])
  :launch           => ("Splash!", [at(:car_afloat, 1150, 830, 105, -20)])
  :brick            => ("Tock!", [mark(:car_parked), at(:ball, 1210, 505, 70)])
  :handbrake        => ("Click…", [at(:car_rolling, 1260, 480, 58, -32)])
  :slipper          => ("Thwack!", [at(:mayor_awake, 1410, 384, 60, -14).mirrored(), at(:swarm, 1480, 330, 65), mark(:car_parked)])
  :sluice_rope      => ("Snap!", [mark(:flood), at(:goat_loose, 156, 324, 56, 8)])
  :cloudburst       => ("Pop!", [at(:flood, 200, 420, 100), at(:fireworks, 290, 250, 95, -30)])
  :fire_drill       => ("Stand back!", [at(:flood, 200, 450, 100), mark(:mayor_at_dam).mirrored()])
  :top_note         => ("Crrrack!", [mark(:flood), at(:quarrel, 420, 650, 90)])
  :alarm_clock      => ("Order!", [at(:mayor_awake, 1410, 350, 62, 14)])
  :salute           => ("Bang!", [at(:mayor_awake, 1420, 290, 62, 24), at(:fireworks, 1370, 410, 70, 20)])
  :bless_you        => ("Bless you!", [mark(:mayor_awake).mirrored(), at(:sneeze, 1310, 360, 85, -8)])
  :tangle           => ("Ding dong!", [mark(:bell_ringing), at(:kite, 700, 270, 80, 40)])
  :bullseye         => ("Bong!", [mark(:bell_ringing), at(:fireworks, 760, 330, 75, -65)])
  :bell_rope        => ("Bong!", [mark(:bell_ringing), at(:goat_loose, 580, 600, 85, -18)])
  :jam              => ("Bzzzz!", [mark(:sandwich), at(:swarm, 800, 750, 110)])
  :own_goal         => ("Thunk!", [at(:ball, 305, 555, 70), at(:swarm, 255, 510, 85)])
  :rising_damp      => ("Bzzzz!", [mark(:swarm), at(:flood, 200, 600, 100)])
  :sleepless        => ("Bzzzz!", [mark(:bell_ringing), at(:swarm, 470, 340, 90)])
  :lantern          => ("Fizzz!", [at(:kite, 1220, 540, 85, 30), at(:fireworks, 1110, 650, 85)])
  :distress         => ("Help!", [at(:mayor_in_square, 1030, 680, 80, -10), at(:fireworks, 1180, 650, 90, 10)])
  :bunting          => ("Ptooey!", [at(:goat_loose, 1020, 690, 90), at(:fireworks, 1180, 660, 90, 10)])
  :unattended       => ("Blorp!", [mark(:quarrel), at(:dough_loose, 600, 610, 75)])
  :wet_yeast        => ("Glug!", [at(:dough_loose, 490, 590, 72)])
  :pinch            => ("Whoops!", [mark(:rivals_at_home), at(:dough_loose, 530, 595, 50), at(:sneeze, 640, 560, 90, -8)])
}

test "a cue shows only things that are part of its event, once each" {
  for event in Event.all {
    things = cast(event).map(pose => pose.fact.thing)
    expect not things.is_empty() and Set.of(things).size == things.size
    expect things.all(thing => event.needs.any(fact => fact.thing == thing))
  }
}
