// A finished tale, cut into scenes: the mishap, each event in turn, and the morning.
import ./art/camera { Camera, framing }
import ./art/cues
import ./art/marks { mark }
import ./art/shot { Light, Shot, climax, close_up, draws, tableau }
import ./rules/events { Event }
import ./rules/facts { Fact, morning }
import ./rules/tale { Tale }
import ./rules/world { World }
import ./words/passages

// A whole scene lasts long enough for its passage to be read.
pub table Beat | length: Duration {
  before       | 1.3s
  during       | 3.2s
  after        | 2s
}

pub data Scene { time: Text, title: Text, story: Text, before: Shot, during: Shot, after: Shot }

pub fn Scene.shot(self, beat: Beat) -> Shot {
  match beat {
    :before => @before
    :during => @during
    :after => @after
  }
}

// Apart from Pip, who comes and goes, the shot has all that's true of the world and nothing else.
spec fn shows(shot: Shot, world: World) -> Bool {
  every fact: Fact { fact.kind == :mishap or draws(shot, fact) == world.has(fact) }
}

// The scene has the event's words, opens on all that it needs, and closes on what it leaves.
spec fn tells(scene: Scene, event: Event, before: World, after: World) -> Bool {
  scene.title == passages.title(event)
    and scene.story == passages.story(event)
    and scene.during.noise == cues.noise(event)
    and shows(scene.before, before)
    and shows(scene.after, after)
    and every fact in event.needs { draws(scene.before, fact) }
}

// Returns none until the tale is finished.
pub fn scenes_of(tale: Tale) -> List<Scene>? {
  claim (result is none) == (tale.mishap() is none)
  claim if result is some(scenes) { scenes.size == tale.events.size + 2 }

  // The first scene is the mishap, on an ordinary evening.
  claim if result is some(scenes) and tale.mishap() is some(mishap) {
    scenes[0].title == mishap.sentence and every fact: Fact {
      draws(scenes[0].before, fact) == (fact.kind == :ordinary or fact == mishap)
    }
  }

  // Then each event has one scene, in the tale's order.
  claim if result is some(scenes) and tale.played_forward() is some(worlds) {
    every i in 0..tale.events.size {
      tells(scenes[i + 1], tale.events[i], worlds[i], worlds[i + 1])
    }
  }

  // The film stops in the middle of its last scene, on the facts of the opening picture.
  claim if result is some(scenes) {
    every fact in morning { draws(scenes[scenes.size - 1].during, fact) }
  }

  worlds = try tale.played_forward()
  var scenes: List<Scene> = [opening(try tale.mishap(), worlds[0])]
  for i, event in tale.events {
    scenes.push(happening(i, event, worlds[i], worlds[i + 1], scenes[i].after.light))
  }

  scenes.push(ending(worlds[tale.events.size]))
  scenes
}

fn opening(mishap: Fact, evening: World) -> Scene {
  claim result.title == mishap.sentence
  claim every fact: Fact {
    draws(result.before, fact) == (evening.has(fact) and (fact.kind != :mishap or fact == mishap))
  }

  wide = shot_of(evening, [mishap], :dusk, Camera {})
  near = shot_of(evening, [mishap], :dusk, close_up(mishap).camera)
  var during = copy near
  during.noise = "Oops."
  Scene {
    time: "8:00 pm",
    title: mishap.sentence,
    story: passages.beginning(mishap),
    before: wide,
    during,
    after: near,
  }
}

// It's a flash flood, so each event takes a minute.
fn happening(index: Int, event: Event, before: World, after: World, light_before: Light) -> Scene {
  proved require every fact in event.needs { before.has(fact) }
  claim tells(result, event, before, after)

  during = climax(event, before.facts, light_before)
  Scene {
    time: "8:{(index + 1).zero_pad(2)} pm",
    title: passages.title(event),
    story: passages.story(event),
    before: shot_of(before, event.needs, during.light, framing(event.needs.map(mark))),
    after: shot_of(after, [], during.light, framing(event.makes.map(mark) + cues.cast(event))),
    during,
  }
}

fn ending(aftermath: World) -> Scene {
  claim every fact in morning {
    if aftermath.has(fact) { draws(result.during, fact) }
  }

  sunrise = tableau(aftermath.facts.filter(fact => morning.has(fact)))
  Scene {
    time: "6:30 am",
    title: "Morning",
    story: passages.ending,
    before: shot_of(aftermath, [], :night, Camera {}),
    during: sunrise,
    after: sunrise,
  }
}

// Pip is on the stage only while her mishap is needed.
fn shot_of(world: World, needed: [Fact], light: Light, camera: Camera) -> Shot {
  claim every fact: Fact {
    draws(result, fact) == (world.has(fact) and (fact.kind != :mishap or needed.has(fact)))
  }

  shown = world.facts.filter(fact => fact.kind != :mishap or needed.has(fact))
  Shot(light, shown.map(mark), camera)
}
