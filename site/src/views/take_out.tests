import test_tabs { BrowserTab, css, open_blank_tab, open_tab, role, wait }
import ../steps { explain, listed, nine, scores, standing, take_out }

with test_tabs

fn also_gone(tab: BrowserTab) -> List<Text> { tab.texts(css(".also-gone li")) }
fn would_be(tab: BrowserTab) -> List<Text> { tab.texts(css(".take-out .best")) }

test "a tale of nine is worked down to eight" {
  set_time_limit(120s)
  tab = open_tab(nine)
  tab.click("Scene 2: Special delivery")
  before = tab.screen()
  tab.click("Take out: The alarm clock")
  expect also_gone(tab) == ["The tangle"]
  expect would_be(tab) == ["Out of reach", "8 causes ★", "Out of reach", "Out of reach"]
  tab.click("Keep it")
  expect tab.address() == nine and tab.count(role(:dialog)) == 0
  tab.click("Scene 2: Special delivery")
  expect tab.screen() == before

  take_out(tab, "The alarm clock")
  expect tab.address()
    == "/?tale=life_raft-clean_sweep-reflection-floating_gate-mother-cloudburst-lantern"
  expect tab.texts(css("button.loose-end .sentence")) == ["The mayor is actually awake"]
  expect tab.count(css(".cinema")) == 0 and tab.is_visible("Album 0/4")
  explain(tab, "The mayor is actually awake", "A one-gun salute")
  expect scores(tab, 1) == ["Not yet told", "8 causes ★", "Not yet told", "Not yet told"]
}

test "a cause that another still needs stays, and the new link opens" {
  set_time_limit(120s)
  tab = open_tab(nine)
  tab.click("Take out: A raft for four hands")
  expect also_gone(tab) == ["A clean sweep", "The other goat"]
  promised = would_be(tab)
  tab.click("Take it out")
  expect tab.address() == "/?tale=mother-floating_gate-alarm_clock-cloudburst-lantern-tangle"
  tab.reload()
  expect tab.count(role(:alert)) == 0 and standing(tab) == promised
  take_out(tab, "The cloudburst")
  expect tab.address() == "/?tale=mother-floating_gate-alarm_clock-tangle"
}

test "a cause is taken out by keyboard alone, as one step for Back" {
  set_time_limit(120s)
  tab = open_tab("/?tale=speech-sting")
  for _ in 0..40 {
    if not tab.is_focused("Take out: Light reading") { tab.press("tab") }
  }

  tab.press("enter")
  expect also_gone(tab) == ["A personal best"] and tab.is_focused("Keep it")
  tab.press("tab")
  tab.press("enter")
  expect tab.texts(css(".panel h2")) == ["The morning after the flood"]
  expect tab.is_focused(css(".panel h2")) and listed(tab).size == 3
  expect standing(tab) == ["8 causes ★", "8 causes ★", "8 causes ★", "8 causes ★"]
  tab.back()
  expect tab.address() == "/?tale=speech-sting" and tab.count(role(:dialog)) == 0
}

test "Escape keeps the cause, though its tooltip was showing, and the focus returns to its card" {
  set_time_limit(120s)
  tab = open_tab("/?tale=speech-sting")
  card = "Take out: A personal best"
  is_by_mouse = each(true, false)
  if is_by_mouse { tab.hover(card) } else { tab.focus(card) }
  wait(each(0s, 1s))
  if is_by_mouse { tab.click(card) } else { tab.press("space") }
  wait(1s)
  expect tab.is_visible("Nothing else would go.")
  tab.press("escape")
  expect tab.count(role(:dialog)) == 0 and tab.address() == "/?tale=speech-sting"
  expect tab.is_focused(card)
}

test "Back closes the question, and Forward doesn't bring it back" {
  tab = open_tab("/?tale=speech")
  explain(tab, "The goat is loose in the square", "A personal best")
  tab.click(each("Take out: Light reading", "Take out: A personal best"))
  expect tab.count(role(:dialog)) == 1
  tab.back()
  expect tab.count(role(:dialog)) == 0
  tab.forward()
  expect tab.count(role(:dialog)) == 0 and tab.address() == "/?tale=speech-sting"
}

test "taking a cause out of a tale that's in the album leaves it there" {
  set_time_limit(120s)
  tab = open_tab(nine)
  take_out(tab, "The tangle")
  explain(tab, "The bell is ringing", "The tangle")
  saved = tab.stored(:local, "album")
  take_out(tab, "The alarm clock")
  expect saved is not none and tab.stored(:local, "album") == saved
}

test "a cause is taken out by touch, and the question fits a phone" {
  set_time_limit(120s)
  tab = open_blank_tab()
  tab.add_touch_screen()
  tab.resize(390, 700)
  tab.visit(nine)
  tab.tap("Take out: A raft for four hands")
  wait(1s)
  button = tab.bounding_box("Take it out")
  expect button.y + button.height <= 700.0 and not tab.overflows_horizontally(role(:dialog))
  tab.tap("Take it out")
  expect tab.address() == "/?tale=mother-floating_gate-alarm_clock-cloudburst-lantern-tangle"
}

test "a tale of 16 causes, the most there can be, is taken apart and put back by Undo" {
  set_time_limit(120s)
  sixteen = "/?tale=catapult-anthem-current-piracy-sluice_rope-sting-launch-brick-alarm_clock-bullseye-bunting-own_goal-captive_audience-standoff-wrong_time-unattended"
  tab = open_tab(sixteen)
  expect tab.texts(css(".board h2 small")) == ["16 causes"]
  for cause in [title(:catapult), title(:piracy), title(:captive_audience)] { take_out(tab, cause) }
  expect listed(tab).size == 3 and tab.count(css(".knot")) == 0
  for _ in 0..3 { tab.click("Undo") }
  expect tab.address() == sixteen and tab.is_visible("Album 0/4")
}
