import random
import test_tabs { BoundingBox, BrowserTab, css, open_blank_tab, open_tab, role, wait }
import ../link
import ../rules/facts { Thing }
import ../rules/samples { rolled }
import ../rules/tale { Tale }
import ../steps { explain, oddities, two_frames }

with test_tabs

test "the piano is drawn on its mark, with its pin at the top" {
  tab = open_tab("/")
  piano = tab.attribute(css(".stage [data-fact=piano_in_palm]"), "style") else ""
  pin = tab.attribute("Pin 1: A piano is in the palm tree", "style") else ""
  expect piano.contains("translate(1000px, 318px)")
  expect pin.contains("left: 62%") and pin.contains("top: 15%")
}

test "the pins are numbered as the list is" {
  tab = open_tab("/?tale=high_water")
  expect tab.texts(css(".stage .pin")) == ["1", "2", "3", "4"]
  expect tab.texts(css(".loose-end .pin")) == ["1", "2", "3", "4"]
  for i, sentence in tab.texts(css(".loose-end .sentence")) {
    expect tab.is_visible("Pin {i + 1}: {sentence}")
  }
}

fn in_town(tab: BrowserTab, thing: Thing) -> List<Fact> {
  Fact.all.filter(
    fact => fact.thing == thing and tab.count(css(".town [data-fact={fact.name}]")) > 0
  )
}

// Each frame's pin, and what it draws apart from whatever is in its ordinary place.
fn frames(tab: BrowserTab) -> List<Text> {
  var found = List<Text>()
  for i, label in tab.texts(css(".frame .when")) {
    frame = ".frame:nth-child({i + 1})"
    drawn = Fact.all.filter(
      fact => fact.kind != :ordinary and tab.count(css("{frame} [data-fact={fact.name}]")) > 0
    )
    pins = tab.texts(css("{frame} .pin"))
    found.push(([label] + pins + drawn.map(fact => "{fact.name}")).join(" "))
  }

  found
}

test "the accidental duet leaves one piano in the town, and the other in a frame" {
  tab = open_tab("/?tale=duet")
  expect oddities(tab).filter(fact => fact.thing == :piano) == [:piano_in_square]
  expect tab.texts(css(".town .pin")) == ["1", "3", "4"]
  expect frames(tab) == ["Later 2 piano_in_palm"]
  tab.click(css(".frame .pin"))
  expect tab.texts(css(".panel h2")) == ["A piano is in the palm tree."]
  tab.click("Undo")
  expect tab.count(css(".frames")) == 0 and tab.count(css(".town .light-morning")) == 1
  expect oddities(tab) == [:piano_in_palm, :goat_in_car, :engaged, :car_on_bank]
}

test "a rolling car and a quarrel send the goat in the car and the engagement to frames" {
  tab = open_tab(two_frames)
  tab.resize(each(1280, 390), 800)
  expect in_town(tab, :rivals) == [:quarrel] and in_town(tab, :car) == [:car_rolling]
  expect in_town(tab, :goat) == []
  expect tab.texts(css(".town .pin")) == ["1", "3", "5", "6", "7"]
  expect frames(tab) == ["Later 2 goat_in_car car_on_bank", "Later 4 engaged"]
}

test "a goat at three points of her night is in the town at the first, and takes no car there" {
  tab = open_tab("/?tale=misheard-complaint-bell_rope")
  expect oddities(tab) == [:piano_in_palm, :goat_loose] and in_town(tab, :car) == []
  expect tab.texts(css(".town .pin")) == ["1", "2"]
  expect frames(tab) == ["Later 3 goat_in_belfry", "Later 4 goat_in_car car_on_bank"]
}

test "a fact returns to the town once the earlier one is explained, though the car was parked" {
  tab = open_tab("/?tale=rocket_piano-short_cut")
  expect in_town(tab, :car) == [:car_rolling] and frames(tab) == ["Later 2 goat_in_car car_on_bank"]
  explain(tab, "The car is rolling downhill", "The parking brick")
  linked = open_tab("/?tale=rocket_piano-short_cut-brick")
  for shown in [tab, linked] {
    expect in_town(shown, :car) == [:car_on_bank] and in_town(shown, :goat) == [:goat_in_car]
    expect shown.count(css(".frames")) == 0
  }

  expect oddities(linked) == oddities(tab) and linked.screen() == tab.screen()
}

test "a tale that has each thing at one point has no frame" {
  tab = open_tab("/?tale=speech-sting")
  expect oddities(tab) == [:piano_in_palm, :engaged, :car_on_bank, :swarm]
  expect in_town(tab, :goat) == [:goat_penned]
  expect tab.texts(css(".town .pin")) == ["1", "2", "3", "4"] and tab.count(css(".frames")) == 0
}

test "a screen reader is told which facts are later" {
  tab = open_tab("/?tale=misheard-complaint-bell_rope")
  expect tab.name_of(css(".town .picture"))
    == "A piano is in the palm tree. The goat is loose in the square. Later: The goat is up the bell tower. Later: A goat is in the mayor’s car"
}

// Unlike `click`, this doesn't look for a part of the target that nothing covers.
fn click_middle(tab: BrowserTab, target: Str) {
  (spot, page) = (tab.bounding_box(target), tab.bounding_box(css("main")))
  tab.point_at(css("main"), spot.x + spot.width / 2.0 - page.x, spot.y + spot.height / 2.0 - page.y)
  tab.pointer_down()
  tab.pointer_up()
}

test "a click on the goat's pin picks the goat, and not the dough behind her" {
  tab = open_tab("/?tale=second_rise-speech")
  wait(2s)
  click_middle(tab, css(".stage .pin", text: "2"))
  expect tab.texts(css(".panel h2")) == ["The goat is loose in the square."]
}

fn are_neighbors(first: Fact, second: Fact) -> Bool {
  (a, b) = (mark(first), mark(second))
  first != second and (a.middle() - b.middle()).abs() < 150 and (a.top() - b.top()).abs() < 250
}

// Draws unfinished tales, and keeps each that's the first to have some two pins close together.
fn crowded_tales() -> List<Tale> {
  var dice = random.new(1), seen = Set<(Fact, Fact)>(), kept = List<Tale>()
  for turn in 0..300 {
    drawn = rolled(List.filled_by(1 + turn % 4, _ => (u8(dice.below(256)), u8(dice.below(256)))))
    (facts, known) = (drawn.unexplained(), seen.size)
    for fact in facts {
      for other in facts.filter(other => are_neighbors(fact, other)) { seen.add((fact, other)) }
    }

    if seen.size > known { kept.push(drawn) }
  }

  kept
}

test "nothing lies over the middle of a pin, however crowded the stage or small the window" {
  set_time_limit(5m)
  tab = open_tab("/")
  for crowded in crowded_tales() {
    tab.visit("/?tale={link.write(crowded.choices)}")
    wait(2s)
    facts = crowded.unexplained()

    // The stage is smallest on a phone, and in the narrowest window that has the panel beside it.
    for width in [320, 900] {
      tab.resize(width, 800)
      for i, fact in facts {
        if not facts.any(other => are_neighbors(fact, other)) { continue }
        pin = css(".stage .pin", text: "{i + 1}")
        spot = tab.bounding_box(pin)
        tab.point_at(pin, spot.width / 2.0, spot.height / 2.0)  // This fails if it's covered.
        expect tab.name_of(css(".stage button:hover")) == "Pin {i + 1}: {fact.sentence}"
      }
    }
  }
}

test "a thing that's home again stays in the town while the goat in the car is framed" {
  tab = open_tab("/?tale=high_water-shunt-reflection-fright")
  expect in_town(tab, :goat) == [:goat_penned] and in_town(tab, :car) == [:car_rolling]
  expect frames(tab) == ["Later 1 goat_in_car car_on_bank"]
  tab.visit("/?tale=high_water-shunt-reflection-brick")
  expect in_town(tab, :goat) == [:goat_loose] and in_town(tab, :car) == [:car_parked]
  expect frames(tab) == ["Later 2 goat_in_car car_on_bank"]
}

// Draws unfinished tales, and keeps each that's the first to have some fact in a frame.
fn framed_tales() -> List<Tale> {
  var dice = random.new(1), seen = Set<Fact>(), kept = List<Tale>()
  for turn in 0..300 {
    drawn = rolled(List.filled_by(1 + turn % 5, _ => (u8(dice.below(256)), u8(dice.below(256)))))
    known = seen.size
    for fact in later_facts(drawn) { seen.add(fact) }
    if seen.size > known { kept.push(drawn) }
  }

  kept
}

test "every unexplained fact is pictured beside exactly one pin, which picks it" {
  set_time_limit(5m)
  tab = open_tab("/")
  for framed in framed_tales() {
    tab.visit("/?tale={link.write(framed.choices)}")
    facts = framed.unexplained()
    expect tab.count(css(".stage .pin")) == facts.size
    for i, fact in facts {
      pin = "Pin {i + 1}: {fact.sentence}"
      picture = ":is(.town, .frame):has([aria-label='{pin}'])"
      expect tab.count(css("{picture} [data-fact={fact.name}]")) == 1
      tab.click(pin)
      expect tab.texts(css(".panel h2")) == ["{fact.sentence}."]
    }
  }
}

fn is_above(upper: BoundingBox, lower: BoundingBox) -> Bool { upper.y + upper.height <= lower.y }
fn is_left_of(left: BoundingBox, right: BoundingBox) -> Bool { left.x + left.width <= right.x }

test "the frames fit under the town, and hide neither each other nor their own pictures" {
  set_time_limit(120s)
  tab = open_tab(two_frames)
  wait(2s)
  for (width, height) in [(320, 640), (390, 800), (740, 360), (900, 800), (1280, 800)] {
    tab.resize(width, height)
    boxes = tab.bounding_boxes(css(".frame"))
    pictures = tab.bounding_boxes(css(".frame .picture"))
    pins = tab.bounding_boxes(css(".frame .pin"))
    expect boxes.size == 2 and is_left_of(boxes[0], boxes[1])
    expect not tab.overflows_horizontally(css("html"))
    for i, box in boxes {
      expect is_above(tab.bounding_box(css(".town")), box)
      expect is_left_of(pictures[i], pins[i]) and pictures[i].width >= 90.0
    }
  }
}

test "a preview hides the frames, and nothing shifts" {
  set_time_limit(120s)
  tab = open_tab("/?tale=duet")
  tab.resize(each(1280, 390), 800)
  tab.click("Pin 2: A piano is in the palm tree")
  parts = css(".town, .stage, .panel, .cause, .board")
  before = tab.bounding_boxes(parts)
  tab.hover("High water")
  expect not tab.is_visible("Later") and tab.texts(css(".stage .pin")) == []
  expect tab.bounding_boxes(parts) == before
  tab.hover(css("h1"))
  expect tab.is_visible("Later") and tab.texts(css(".stage .pin")) == ["1", "3", "4", "2"]
  expect tab.bounding_boxes(parts) == before
}

test "a frame's pin has its tooltip, and is picked by keyboard" {
  tab = open_tab("/?tale=duet")
  tab.focus("Pin 4: The enemies are arguing in the square")
  tab.press("tab")
  wait(0.5s)
  expect tab.texts(role(:tooltip)) == ["A piano is in the palm tree"]
  tab.press("enter")
  expect tab.texts(css(".panel h2")) == ["A piano is in the palm tree."]
}

test "a frame's tooltip leaves its label and its pin in view" {
  tab = open_tab("/?tale=duet")
  wait(2s)
  tab.hover(css(".frame"))
  wait(0.5s)
  expect is_above(tab.bounding_box(css(".frame button")), tab.bounding_box(role(:tooltip)))
}

test "on a phone, a touch on a frame picks its fact, and the frames don't cover the causes' heading" {
  set_time_limit(120s)
  tab = open_blank_tab()
  tab.add_touch_screen()
  tab.resize(390, 700)
  tab.visit(two_frames)
  wait(2s)
  tab.scroll_by(css("html"), 0.0, 600.0)
  tab.finger_down(css(".frame:nth-child(2)"), 30.0, 30.0)
  tab.finger_up()
  expect tab.texts(css(".panel h2")) == ["Two enemies are engaged."]
  expect is_above(tab.bounding_box(css(".stage")), tab.bounding_box(css(".panel h2")))
}
