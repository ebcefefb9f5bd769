// A finished tale, cut into scenes: the mishap, each event in turn, and the morning.
import ./art/camera { Camera, framing }
import ./art/cues
import ./art/marks { mark }
import ./art/shot { Light, Shot, back_to_front, climax, close_up, tableau }
import ./rules/events { Event }
import ./rules/facts { Fact, morning }
import ./rules/tale { Tale }
import ./rules/world { World }
import ./words/passages

// A whole scene lasts long enough for its passage to be read.
pub table Beat | length: Duration {
  before       | 1.3s
  during       | 3.2s
  after        | 2s
}

pub data Scene { time: Text, title: Text, story: Text, before: Shot, during: Shot, after: Shot }

pub fn Scene.shot(self, beat: Beat) -> Shot {
  match beat {
    :before => @before
    :during => @during
    :after => @after
  }
}

// Returns none until the tale is finished.
pub fn scenes_of(tale: Tale) -> List<Scene>? {
  worlds = try tale.played_forward()
  var scenes: List<Scene> = [opening(try tale.mishap(), worlds[0])]
  for i, event in tale.events { scenes.push(happening(i, event, worlds[i], worlds[i + 1])) }
  scenes.push(ending(worlds[tale.events.size]))
  scenes
}

fn opening(mishap: Fact, evening: World) -> Scene {
  wide = shot_of(evening, [mishap], :dusk, Camera {})
  near = Shot { ..wide, camera: close_up(mishap).camera }
  Scene {
    time: "8:00 pm",
    title: mishap.sentence,
    story: passages.beginning(mishap),
    before: wide,
    during: Shot { ..near, noise: "Oops." },
    after: near,
  }
}

// It's a flash flood, so each event takes a minute.
fn happening(index: Int, event: Event, before: World, after: World) -> Scene {
  during = climax(event, before.facts)
  Scene {
    time: "8:{(index + 1).zero_pad(2)} pm",
    title: passages.title(event),
    story: passages.story(event),
    before: shot_of(before, event.needs, during.light, framing(event.needs.map(mark))),
    after: shot_of(after, [], during.light, framing(event.makes.map(mark) + cues.cast(event))),
    during,
  }
}

fn ending(aftermath: World) -> Scene {
  sunrise = tableau(aftermath.facts.filter(fact => morning.has(fact)))
  Scene {
    time: "6:30 am",
    title: "Morning",
    story: passages.ending,
    before: shot_of(aftermath, [], :night, Camera {}),
    during: sunrise,
    after: sunrise,
  }
}

// Pip is on the stage only while her mishap is needed.
fn shot_of(world: World, needed: [Fact], light: Light, camera: Camera) -> Shot {
  shown = world.facts.filter(fact => fact.kind != :mishap or needed.has(fact))
  Shot { light, poses: back_to_front(shown.map(mark)), camera }
}
