import random
import test_tabs { BrowserTab, css, open_tab, role, wait }
import ./steps { explain, listed, oddities, one_short_of_nine, two_frames }

with test_tabs

const piano = "A piano is in the palm tree"
const goat = "A goat is in the mayor’s car"
const enemies = "Two enemies are engaged"

test "the page opens on the morning after" {
  tab = open_tab("/")
  expect tab.count(css(".stage .light-morning")) == 1
  expect oddities(tab) == [:piano_in_palm, :goat_in_car, :engaged, :car_on_bank]
  expect listed(tab) == [piano, goat, enemies]
  expect tab.is_disabled("Undo") and tab.is_disabled("Start over")
  expect tab.count(role(:alert)) == 0
}

test "a pin opens its fact's causes, which say what they explain and what they add" {
  tab = open_tab("/")
  tab.click("Pin 2: {goat}")
  expect offered(tab) == [
    "The eviction",
    "Light reading",
    "The leap of faith",
    "An act of piracy",
    "Women and children first",
    "Joint custody",
  ]
  expect tab.texts(css("#effects-rescue .effect")) == [
    "Also explains: {enemies}",
    "New: The goat is adrift in a tub",
    "New: The enemies are arguing in the square",
    "New: The car is stuck on the riverbank",
  ]
  expect tab.is_focused(css(".panel h2"))
  tab.click("All loose ends")
  expect listed(tab) == [piano, goat, enemies]
}

test "a clever cause ties up two facts, and the picture winds back" {
  tab = open_tab("/")
  explain(tab, piano, "A raft for four hands")
  expect listed(tab) == ["The piano is afloat", goat, "The enemies are in the river"]
  expect tab.is_visible("That leaves 3 things to explain.")
  expect oddities(tab) == [:piano_afloat, :goat_in_car, :rivals_adrift, :car_on_bank, :flood]
}

test "a cause that doesn't fit isn't offered, and the page says why" {
  tab = open_tab("/?tale=speech-floating_gate")
  tab.click("The river is in flood")
  expect offered(tab) == ["The cloudburst", "Decisive leadership", "The top note"]
  expect ruled_out(tab)
    == ["A high-fiber diet It needs something that it leads to, so it would be its own cause."]
}

fn offered(tab: BrowserTab) -> List<Text> { tab.texts(css(".cause strong")) }
fn ruled_out(tab: BrowserTab) -> List<Text> { tab.texts(css(".ruled-out li")) }

test "a cause is ruled out if it brings about a fact that has a cause already" {
  tab = open_tab("/?tale=misheard")
  tab.click(piano)
  expect offered(tab)
    == ["High water", "The catapult", "The second rise", "Presto, con fuoco", "The eviction"]
  expect ruled_out(tab) == ["A raft for four hands “{enemies}” already has another cause."]
}

test "a cause is ruled out if it needs a second mishap" {
  tab = open_tab("/?tale=speech-picnic-honey_bun")
  tab.click("The bees are swarming")
  expect offered(tab) == ["Word gets round", "Rising damp", "Light sleepers"]
  expect ruled_out(tab) == ["Own goal It would take a second mishap."]
}

test "each cause that's ruled out has its own reason" {
  tab = open_tab("/?tale=captive_audience-soft_landing-speech-short_cut-wet_yeast")
  tab.click("The river is in flood")
  expect offered(tab) == ["Decisive leadership"]
  expect ruled_out(tab) == [
    "A high-fiber diet “Light reading” already has other plans for the goat.",
    "The cloudburst It would have to come both before and after something that you’ve chosen.",
    "The top note Since you chose “A soft landing”, this would leave the rest of the night with no explanation.",
  ]
}

test "the last loose end is one thing to explain" {
  expect open_tab(one_short_of_nine).is_visible("That leaves 1 thing to explain.")
}

test "a mishap is listed, but can't be picked" {
  tab = open_tab("/?tale=speech")
  tab.click("The goat is loose in the square")
  expect tab.texts(css("#effects-fright .effect")) == ["Begins when Pip sneezes"]
  tab.click("The starting pistol")
  expect listed(tab) == [piano, enemies, "The car is stuck on the riverbank", "Pip sneezes"]
  expect tab.count(css("button.loose-end")) == 3 and tab.count(css(".stage .pin")) == 3
}

test "pointing at a cause shows it on the stage, until the pointer leaves" {
  tab = open_tab("/")
  tab.click(piano)
  tab.hover("The catapult")
  expect oddities(tab) == [:piano_in_square, :palm_bent]
  tab.hover(css("h1"))
  expect oddities(tab) == [:piano_in_palm, :goat_in_car, :engaged, :car_on_bank]
}

test "the tale outlasts a reload, and Undo and Back each take back one step" {
  set_time_limit(120s)
  tab = open_tab("/")
  explain(tab, piano, "High water")
  explain(tab, "The piano is afloat", "The last dance")
  explain(tab, "The river is in flood", "The cloudburst")
  tab.reload()
  expect listed(tab) == [goat, enemies, "The fireworks are going off"]
  tab.back()
  expect listed(tab) == [goat, enemies, "The river is in flood"]
  tab.click("Undo")
  expect listed(tab) == ["The piano is afloat", goat, enemies, "The river is in flood"]
  tab.click("Start over")
  expect listed(tab) == [piano, goat, enemies]
  tab.back()
  expect listed(tab).size == 4
}

test "going Back while choosing closes the causes of a fact that has gone" {
  tab = open_tab("/")
  explain(tab, piano, "High water")
  tab.click("The piano is afloat")
  expect tab.texts(css("#effects-last_dance .effect")) == ["Nothing new to explain"]
  tab.hover("The last dance")
  tab.back()
  expect listed(tab) == [piano, goat, enemies] and tab.count(css(".stage .pin")) == 3
}

test "a cause that was pointed at doesn't stay on the stage after Back and Forward" {
  tab = open_tab("/")
  explain(tab, piano, "High water")
  tab.click("The river is in flood")
  tab.hover("The cloudburst")
  tab.back()
  tab.hover(css("h1"))
  tab.forward()
  expect tab.count(css(".stage .pin")) == 4
}

type Move = back_or_forward | pick_flood | point_at_cause | look_away

test "however someone moves about, the pins come back once the pointer is away" {
  set_time_limit(120s)
  tab = open_tab("/")
  explain(tab, piano, "High water")
  var dice = random.new(1)
  for _ in 0..200 {
    is_at_start = tab.is_disabled("Undo")
    match Move.all[dice.below(Move.all.size)] {
      :back_or_forward => if is_at_start { tab.forward() } else { tab.back() }
      :pick_flood => if not is_at_start { tab.click("Explain: The river is in flood") }
      :point_at_cause => if tab.count(css(".cause")) > 0 { tab.hover("The cloudburst") }
      :look_away => {
        tab.hover(css("h1"))
        expect tab.count(css(".stage .pin")) == if is_at_start { 3 } else { 4 }
      }
    }
  }
}

test "a link can't smuggle in a tale that breaks the rules" {
  set_time_limit(120s)
  tale = each("kraken", "picnic", "speech-speech", "speech-floating_gate-sluice_rope")
  tab = open_tab("/?tale={tale}")
  expect tab.count(role(:alert)) == 1 and listed(tab) == [piano, goat, enemies]
  explain(tab, piano, "High water")
  expect tab.count(role(:alert)) == 0
}

test "a double click on a loose end doesn't choose the cause that appears under it" {
  tab = open_tab("/")
  tab.resize(1366, 800)
  expect not tab.overflows_horizontally(css("html"))
  tab.double_click(goat)
  expect tab.texts(css(".panel h2")) == ["{goat}."] and tab.is_disabled("Undo")
}

test "it can be played by keyboard, and each choice is its own step for Back" {
  tab = open_tab("/")
  tab.focus(piano)
  for key in ["enter", "tab", "enter", "tab", "enter", "tab", "enter"] { tab.press(key) }
  expect tab.address() == "/?tale=high_water-last_dance"
  tab.back()
  expect tab.address() == "/?tale=high_water"
}

test "on every screen, Tab reaches each tooltip that a mouse can" {
  set_time_limit(120s)
  tab = open_tab(each("/", "/?tale=speech-fright", steps.kite_tale))

  // The film's buttons would otherwise change while Tab is going round.
  if tab.count(css(".cinema")) > 0 { tab.click("Pause") }
  var tips = Set<Text>()
  for _ in 0..tab.count(css("button, [tabindex]")) {
    tab.press("tab")
    wait(0.5s)
    for tip in tab.texts(role(:tooltip)) { tips.add(tip) }
  }

  expect tips.size == tab.count(css("[data-tip]")) and not tips.is_empty()
}

test "it fits a phone at the start, in the middle and at the end" {
  tab = open_tab("/")
  tab.resize(360, 740)
  expect not tab.overflows_horizontally(css("html"))
  tab.click(piano)
  expect not tab.overflows_horizontally(css("html"))
  tab.visit(steps.kite_tale)
  expect not tab.overflows_horizontally(css("html"))
}

test "clicking about at random breaks nothing" {
  set_time_limit(120s)
  tab = open_tab(each("/", steps.kite_tale))
  tab.run_random_steps(80)
}

// This was the longest search for offers in 2,500 random games.
test "a cause is ruled out if it would leave the rest of the night unexplainable" {
  tab = open_tab(two_frames)
  tab.click("The bell is ringing")
  expect tab.texts(css(".ruled-out s")) == ["Ninety-nine steps", "A long noodle"]
  expect tab.has_text(css(".ruled-out"), "leave the rest of the night with no explanation")
}

test "a dead end names the first choice that's in its way" {
  tab = open_tab("/?tale=life_raft-mother-sting")
  (fact, cause, choice) = each(
    ("The piano is afloat", "The shunt", "Women and children first"),
    ("The mayor is actually awake", "Good manners", "A personal best"),
  )
  tab.click(fact)
  expect ruled_out(tab).has(
    "{cause} Since you chose “{choice}”, this would leave the rest of the night with no explanation."
  )
}
