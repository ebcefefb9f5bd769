// Draws a shot. When the shot changes, CSS carries everything to its new place.
import ../rules/facts { Fact }
import ./people { Rivals }
import ./props
import ./shot { Pose, Shot }
import ./town

pub view Picture(shot: Shot, ...svg) {
  <svg class="picture light-{shot.light.name}" viewBox="0 0 1600 900" ...>
    <town.Sky/>
    <use href="#town"/>
    <town.Puddles/>
    <town.Nightfall/>
    <town.Flood is_up={shot.poses.any(pose => pose.fact == :flood)}/>
    for pose in shot.poses key pose.fact.thing { <Actor pose={pose}/> }
  </svg>
}

view Actor(pose: Pose) {
  <g
    class="actor"
    data-fact={pose.fact.name}
    style.transform="translate({pose.x}px, {pose.y}px) rotate({pose.tilt}deg) scale({pose.percent}%)"
  >
    <Costume fact={pose.fact}/>
  </g>
}

view Costume(fact: Fact) {
  match fact.thing {
    :palm => <props.Palm/>
    :bell => <props.Bell is_ringing={fact == :bell_ringing}/>
    :piano => <props.Piano/>
    :goat => <props.Goat/>
    :car => <props.Car/>
    :rivals => <Rivals mood={:smitten}/>
    else => {}
  }
  if fact == :car_on_bank { <props.Mud/> }
}
