import ./art/shot { wound_back }
import ./rules/samples { nine_causes, rearranged, rolled, told }

fn facts_in(picture: Shot) -> List<Fact> { picture.poses.map(pose => pose.fact) }

test "any film draws each thing once, leaves bystanders alone, and ends on the opening picture" (
  dice: [(u8, u8); 28],
  moves: List<u8>,
) {
  set_time_limit(120s)
  finished = rearranged(rolled(dice), moves)
  scenes = scenes_of(finished) else panic("unfinished")
  for scene in scenes {
    for beat in Beat.all {
      things = facts_in(scene.shot(beat)).map(fact => fact.thing)
      expect Set.of(things).size == things.size
    }
  }

  for i, event in finished.events {
    scene = scenes[i + 1]
    expect cues.cast(event).all(pose => scene.during.poses.has(pose))
    for fact in Fact.all.filter(fact => not event.needs.any(need => need.thing == fact.thing)) {
      expect facts_in(scene.during).has(fact) == facts_in(scene.before).has(fact)
    }
  }

  expect scenes.last()?.during == wound_back(Tale())
}

test "all that the mishap sets off is shown at dusk beside the dry riverbed, before night falls" (
  dice: [(u8, u8); 28],
) {
  set_time_limit(120s)
  scenes = scenes_of(rolled(dice)) else panic("unfinished")
  pictures = scenes.flat_map(scene => Beat.all.map(beat => scene.shot(beat)))
  expect pictures == pictures.sorted_by(picture => Int(picture.light))
  for picture in pictures.filter(picture => facts_in(picture).any(fact => fact.kind == :mishap)) {
    expect picture.light == :dusk and facts_in(picture).has(:river_dry)
  }
}

test "however its scenes are moved, a film's light never goes back" (
  dice: [(u8, u8); 28],
  moves: [u8; 40],
) {
  set_time_limit(120s)
  scenes = scenes_of(rearranged(rolled(dice), moves)) else panic("unfinished")
  lights = scenes.flat_map(scene => Beat.all.map(beat => Int(scene.shot(beat).light)))
  expect lights == lights.sorted()
}

test "the kite is tangled by night, once that comes after the cloudburst" {
  moved = told(nine_causes).swapped(1, 2) else panic("refused")
  scenes = scenes_of(moved) else panic("unfinished")
  expect scenes[1..4].map(scene => "{scene.time} {scene.title}, {scene.during.light.name}") == [
    "8:01 pm Special delivery, dusk",
    "8:02 pm The cloudburst, night",
    "8:03 pm The tangle, night",
  ]
}

fn titles_of(choices: [Event]) -> List<Text> {
  (scenes_of(told(choices)) else panic("unfinished")).map(scene => scene.title)
}

test "the bee finds the jam before the goat eats the sandwich" {
  titles = titles_of([
    :high_water, :last_dance, :speech, :picnic, :honey_bun, :trespass, :short_cut, :slipper,
    :cloudburst, :jam,
  ])
  expect titles[1..3] == ["Word gets round", "The scent of lunch"]
}

test "the kite carries the lantern before it's wound round the bell" {
  titles = titles_of([
    :life_raft, :clean_sweep, :reflection, :floating_gate, :mother, :alarm_clock, :cloudburst,
    :lantern, :tangle,
  ])
  expect titles[1..3] == ["Special delivery", "The tangle"]
}

// This goes by what the player reads, so that it doesn't depend on the table of events.
fn ends_the_mishap(story: Str) -> Bool {
  story.contains("then the sandwich") or story.contains("kite winds its tail")
}

expect Event.all.filter(event => ends_the_mishap(passages.story(event))) == [:picnic, :tangle]

test "once a passage has used up Pip's mishap, no later picture has it" (
  dice: [(u8, u8); 28],
  moves: List<u8>,
) {
  set_time_limit(120s)
  scenes = scenes_of(rearranged(rolled(dice), moves)) else panic("unfinished")
  last_use = scenes.find_where(scene => ends_the_mishap(scene.story)) else return
  for scene in scenes[last_use + 1..] {
    for beat in Beat.all {
      expect facts_in(scene.shot(beat)).all(fact => fact.kind != :mishap)
    }
  }
}
