// Draws a shot. When the shot changes, CSS carries everything to its new place.
import ../rules/facts { Fact }
import ./camera { stage_height, stage_width }
import ./marks { Pose, pip_during }
import ./people { Mayor, Pip, Rivals }
import ./props
import ./shot { Shot, is_afloat }
import ./town

pub view Picture(shot: Shot, ...svg) {
  camera = shot.camera
  <svg class="picture light-{shot.light.name}" viewBox="0 0 {stage_width} {stage_height}" ...>
    <g
      class="camera"
      style.transform="scale({camera.zoom()}) translate({-camera.left}px, {-camera.top}px)"
    >
      <town.Sky/>
      <use href="#town"/>
      <town.Puddles/>
      <town.Nightfall/>
      <town.Flood is_up={shot.is_flooded()}/>
      if shot.poses.first_where(pose => pose.fact.kind == :mishap) is some(mishap) {
        pip = pip_during(mishap.fact)
        scale = F64(pip.percent) / 100.0
        <g class="actor" transform="translate({pip.x} {pip.y}) scale({scale})"><Pip/></g>
      }
      // A thing keeps its element from shot to shot.
      for pose in shot.poses key pose.fact.thing { <Actor pose={pose}/> }
    </g>
    if shot.noise is some(noise) { <text class="noise" x="60" y="190">{noise}</text> }
  </svg>
}

view Actor(pose: Pose) {
  across = if pose.is_mirrored { -pose.percent } else { pose.percent }

  <g
    class="actor"
    data-fact={pose.fact.name}
    style.transform="translate({pose.x}px, {pose.y}px) rotate({pose.tilt}deg) scale({across}%, {pose.percent}%)"
  >
    if is_afloat(pose.fact) and pose.y < stage_height / 2 { <props.Wave/> }
    <g class.bobbing={is_afloat(pose.fact)}><Costume fact={pose.fact}/></g>
    if is_afloat(pose.fact) { <props.Wake/> }
  </g>
}

view Costume(fact: Fact) {
  match fact {
    :piano_in_hall | :piano_in_square | :piano_afloat | :piano_in_palm => <props.Piano/>
    :goat_penned | :goat_loose | :goat_in_belfry | :goat_in_palm | :goat_in_car => <props.Goat/>
    :goat_adrift => {
      <props.Goat/>
      <props.Tub/>
    }
    :rivals_at_home => <Rivals mood={:sulking}/>
    :quarrel | :rivals_in_belfry | :rivals_adrift => <Rivals mood={:furious}/>
    :rivals_in_dough => {
      <Rivals mood={:furious}/>
      <g transform="scale(0.95 0.62)"><props.Dough/></g>
    }
    :engaged => <Rivals mood={:smitten}/>
    :car_parked | :car_afloat => <props.Car/>
    :car_rolling => {
      <props.Car/>
      <path class="pulsing" stroke="#fffdf6" stroke-width="6" d="M150-70h60M160-46h80M154-22h50"/>
    }
    :car_on_bank => {
      <props.Car/>
      <props.Mud/>
    }
    :mayor_asleep => <Mayor is_asleep={true}/>
    :mayor_awake | :mayor_in_square | :mayor_at_dam | :mayor_on_bank => <Mayor is_asleep={false}/>
    :palm_upright | :palm_bent | :palm_laden => <props.Palm/>
    :bell_silent | :bell_ringing => <props.Bell is_ringing={fact == :bell_ringing}/>
    :swarm => <props.Swarm/>
    :rockets_crated => <props.Crate/>
    :fireworks => <props.Fireworks/>
    :dough_loose => <props.Dough/>
    :sandwich => <props.Sandwich/>
    :kite => <props.Kite/>
    :ball => <props.Ball/>
    :sneeze => <props.Sneeze/>
    // These are out of sight, or part of the scenery.
    :bees_in_hive | :dough_in_bowl | :river_dry | :flood | :sandwich_eaten | :kite_caught => {}
  }
}
