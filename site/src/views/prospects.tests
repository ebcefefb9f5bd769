import test_tabs { BrowserTab, css, open_tab }
import ../steps { explain, is_in_view, scores, standing }

with test_tabs

test "each mishap shows the best that's still possible, with a star for an 8" {
  set_time_limit(120s)
  tab = open_tab("/")
  expect tab.is_visible("Best still possible")
  expect standing(tab) == ["8 causes ★", "8 causes ★", "8 causes ★", "8 causes ★"]
  explain(tab, "Two enemies are engaged", "The accidental duet")
  expect standing(tab) == ["9 causes", "9 causes", "9 causes", "9 causes"]
  tab.visit("/?tale=life_raft-mother")
  expect standing(tab) == ["8 causes ★", "8 causes ★", "9 causes", "8 causes ★"]
  tab.visit("/?tale=speech-sting")
  expect standing(tab) == ["9 causes", "10 causes", "9 causes", "Out of reach"]
}

test "each number is under its mishap's picture, which a screen reader names" {
  tab = open_tab("/")
  expect tab.texts(css(".prospects .name")).map(name => name.lower_ascii())
    == ["sandwich", "kite", "ball", "sneeze"]
  for i, mishap in mishaps {
    picture = ".prospects li:nth-child({i + 1}) .picture"
    expect tab.name_of(css(picture)) == mishap.sentence
    expect tab.count(css("{picture} [data-fact={mishap.name}]")) == 1
  }
}

test "the numbers stay while a fact is open, and its offers show none" {
  tab = open_tab("/?tale=speech-sting")
  tab.click("Two enemies are engaged")
  expect standing(tab) == ["9 causes", "10 causes", "9 causes", "Out of reach"]
  offers = tab.texts(css(".cause"))
  expect not offers.is_empty() and offers.all(text => not text.bytes.any(byte => byte.is_digit()))
}

const kite_hint = "Hint: Pip lets go of a kite"
const ball_hint = "Hint: Pip miskicks a ball"
const sneeze_hint = "Hint: Pip sneezes"
const mayor = "The mayor is actually awake"

// The title of each marked cause, and then the words of each mark.
fn marked(tab: BrowserTab) -> List<Text> {
  tab.texts(css(".cause.hinted strong")) + tab.texts(css(".cause .hint"))
}

test "a mishap that's out of reach has no hint" {
  tab = open_tab("/?tale=speech-sting")
  expect tab.texts(css(".standing button")) == ["Hint", "Hint", "Hint"]
  expect tab.is_visible(ball_hint) and not tab.is_visible(sneeze_hint)
}

test "a hint opens loose end 1 and chooses nothing, and following the hints earns a star" {
  set_time_limit(120s)
  tab = open_tab("/")
  tab.click(sneeze_hint)
  expect tab.texts(css(".panel h2")) == ["A piano is in the palm tree."]
  expect marked(tab) == ["The catapult", "Hint for the sneeze"] and tab.address() == "/"
  for _ in 0..8 {
    tab.click(sneeze_hint)
    tab.click(css(".cause.hinted"))
  }

  expect tab.address()
    == "/?tale=catapult-reflection-fright-rescue-sluice_rope-inspection-bless_you-current"
  expect scores(tab, 1) == ["Not yet told", "Not yet told", "Not yet told", "8 causes ★"]
}

test "a hint is for the picked fact, and another replaces it" {
  tab = open_tab("/?tale=life_raft-mother")
  tab.click(mayor)
  tab.click(kite_hint)
  expect marked(tab) == ["A one-gun salute", "Hint for the kite"]
  tab.click(ball_hint)
  expect marked(tab) == ["The alarm clock", "Hint for the ball"]
  tab.click("All loose ends")
  tab.click(mayor)
  expect marked(tab) == []
}

test "the mark goes when the picked fact changes, even to one that the same cause explains" {
  tab = open_tab("/")
  tab.click(kite_hint)
  tab.click("Pin 1: A piano is in the palm tree")
  expect marked(tab) == ["A raft for four hands", "Hint for the kite"]
  tab.click("Pin 3: Two enemies are engaged")
  expect tab.is_visible("A raft for four hands") and marked(tab) == []
}

test "the mark goes at Back, though the fact stays open, and Forward doesn't bring it back" {
  tab = open_tab("/?tale=life_raft-mother")
  explain(tab, "The river is in flood", "The cloudburst")
  tab.click(mayor)
  tab.click(kite_hint)
  expect marked(tab) == ["A one-gun salute", "Hint for the kite"]
  tab.back()
  expect tab.texts(css(".panel h2")) == ["{mayor}."] and marked(tab) == []
  tab.forward()
  expect marked(tab) == []
}

test "a screen reader is told which cause is marked" {
  tab = open_tab("/")
  tab.press_in(sneeze_hint, "enter")
  expect tab.texts(css(".standing [role=status]")) == ["Hint for the sneeze: The catapult"]
  expect tab.is_focused(css(".panel h2"))
  expect tab.attribute("The catapult", "aria-describedby") == "story-catapult effects-catapult"
  expect tab.has_text(css("#effects-catapult"), "Hint for the sneeze")
}

test "a marked cause comes into view, and the numbers do once it's chosen" {
  set_time_limit(120s)
  tab = open_tab("/")
  width = each(390, 1280)
  tab.resize(width, 700)
  tab.click("Pin 2: A goat is in the mayor’s car")
  tab.click(sneeze_hint)
  expect is_in_view(tab, ".cause.hinted", width, 700)
  tab.click(css(".cause.hinted"))
  expect is_in_view(tab, ".standing", width, 700) and is_in_view(tab, ".panel h2", width, 700)
}

test "a double click on a hint doesn't choose the cause that scrolls under it" {
  tab = open_tab("/")
  expect is_in_view(tab, "[aria-label='{kite_hint}']", 1280, 700)
  tab.double_click(kite_hint)
  expect marked(tab) == ["A raft for four hands", "Hint for the kite"] and tab.address() == "/"
}
