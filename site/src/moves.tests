// Moving a scene, and the order in the address.
import test_tabs { BrowserTab, css, open_tab, role, wait }
import ./steps {
  explain, listed, nine, oddities, one_short_of_nine, scores, subtitle, take_out, watch_kite_tale,
}

with test_tabs

const usual_titles: List<Text> = [
  "Pip lets go of a kite", "Special delivery", "The tangle", "The cloudburst",
  "The gate leaves first", "The other goat", "A clean sweep", "The alarm clock",
  "Women and children first", "A raft for four hands", "Morning",
]

const early_alarm = "{nine}&scenes=lantern-tangle-alarm_clock-cloudburst-floating_gate-reflection-clean_sweep-mother-life_raft"

const early_alarm_titles: List<Text> = [
  "Pip lets go of a kite", "Special delivery", "The tangle", "The alarm clock", "The cloudburst",
  "The gate leaves first", "The other goat", "A clean sweep", "Women and children first",
  "A raft for four hands", "Morning",
]

fn titles(tab: BrowserTab) -> List<Text> { tab.texts(css(".scene span")) }

test "a link plays its scenes in the order that it lists" {
  set_time_limit(120s)
  tab = open_tab(early_alarm)
  expect titles(tab) == early_alarm_titles

  // Each row has a scene, and what's amiss on the stage as it ends.
  scenes: List<(Text, Text)> = [
    ("8:00 pm Pip lets go of a kite", "kite"),
    ("8:01 pm Special delivery", "fireworks"),
    ("8:02 pm The tangle", "bell_ringing fireworks kite_caught"),
    ("8:03 pm The alarm clock", "mayor_awake bell_ringing fireworks kite_caught"),
    ("8:04 pm The cloudburst", "mayor_awake flood bell_ringing fireworks kite_caught"),
  ]

  wait(5.5s)
  for (title, amiss) in scenes {
    expect subtitle(tab) == title
    expect oddities(tab).map(fact => fact.name).join(" ") == amiss
    wait(6.5s)
  }
}

test "a link whose list can't be used plays in the usual order" {
  set_time_limit(120s)

  // In the last of these, the bell would wake the mayor before it rang.
  scenes = each(
    "lantern-tangle",
    "kraken",
    "",
    "lantern-alarm_clock-tangle-cloudburst-floating_gate-reflection-clean_sweep-mother-life_raft",
  )
  tab = open_tab("{nine}&scenes={scenes}")
  expect titles(tab) == usual_titles and tab.is_visible("Pause") and tab.count(role(:alert)) == 0
}

test "a list does nothing to an unfinished tale, and goes with the next choice" {
  tab = open_tab("/?tale=speech-duet&scenes=duet-speech")
  expect listed(tab) == listed(open_tab("/?tale=speech-duet"))
  explain(tab, "The goat is loose in the square", "A personal best")
  expect tab.address() == "/?tale=speech-duet-sting"
}

fn news(tab: BrowserTab) -> List<Text> { tab.texts(css(".panel [role=status]")) }

// Whether "Move earlier" and "Move later" can be pressed.
fn moves(tab: BrowserTab) -> (Bool, Bool) {
  (tab.is_enabled("Move earlier"), tab.is_enabled("Move later"))
}

fn with_early_alarm() -> BrowserTab {
  tab = open_tab(nine)
  tab.click("Scene 8: The alarm clock")
  for _ in 0..4 { tab.click("Move earlier") }
  tab
}

test "a scene is moved earlier, and all but the board follows" {
  set_time_limit(120s)
  tab = with_early_alarm()
  wait(1m)
  expect subtitle(tab) == "8:03 pm The alarm clock" and tab.is_visible("Play")
  expect tab.attribute("Scene 4: The alarm clock", "aria-current") == "step"
  expect news(tab) == ["“The alarm clock” is now scene 4."]
  expect titles(tab) == early_alarm_titles and tab.address() == early_alarm
  tab.click("Scene 5: The cloudburst")
  expect subtitle(tab) == "8:04 pm The cloudburst"

  unmoved = open_tab(nine)
  expect titles(unmoved) == usual_titles
  expect tab.texts(css(".knot")) == unmoved.texts(css(".knot"))
  for card in ["Take out: The alarm clock", "Take out: The cloudburst", "Take out: A clean sweep"] {
    expect place_on_board(tab, card) == place_on_board(unmoved, card)
  }
}

fn place_on_board(tab: BrowserTab, card: Str) -> (F64, F64) {
  (box, board) = (tab.bounding_box(card), tab.bounding_box(css(".chain")))
  ((box.x - board.x).round(), (box.y - board.y).round())
}

test "a reload and a copied link play from the start in the new order, and fill no album" {
  set_time_limit(120s)
  tab = with_early_alarm()
  tab.click("Copy link")
  link = tab.copied() else panic("nothing was copied")
  expect link.starts_with("http") and link.ends_with(early_alarm)
  tab.reload()
  for viewer in [tab, open_tab(early_alarm, browser: "friend")] {
    expect subtitle(viewer) == "8:00 pm Pip lets go of a kite" and viewer.is_visible("Pause")
    expect titles(viewer) == early_alarm_titles and viewer.is_visible("Album 0/4")
  }
}

test "once a scene is put back, the address has no order" {
  set_time_limit(120s)
  tab = open_tab(nine)
  tab.click("Scene 10: A raft for four hands")
  expect tab.is_disabled("Move later")
  tab.click("Move earlier")
  expect tab.is_visible("Scene 9: A raft for four hands")
  expect tab.is_visible("Scene 10: Women and children first")
  tab.click("Move later")
  expect titles(tab) == usual_titles and tab.address() == nine
}

test "no scene can pass the mishap, the morning, its cause or its effect" {
  set_time_limit(120s)
  tab = open_tab(nine)
  allowed: List<(Bool, Bool)> = [
    (false, false),  // The mishap.
    (false, false),  // The kite has to carry the lantern before it's tangled.
    (false, true),   // The tangle.
    (true, false),   // The cloudburst floats the gate,
    (false, false),  // which frees the goat,
    (false, false),  // who butts the piano into the square,
    (false, true),   // from which it's swept.
    (true, false),   // The alarm clock wakes the mayor,
    (false, true),   // who saves the goat.
    (true, false),   // The raft.
    (false, false),  // Morning.
  ]

  for i, title in usual_titles {
    tab.click("Scene {i + 1}: {title}")
    expect moves(tab) == allowed[i]
  }

  expect moves(with_early_alarm()) == (false, true)
}

test "a move pauses a film that's playing, which then plays on in the new order" {
  set_time_limit(120s)
  tab = open_tab(nine)
  wait(13.5s)
  expect subtitle(tab) == "8:02 pm The tangle"
  tab.click("Move later")
  wait(1m)
  expect subtitle(tab) == "8:03 pm The tangle"
  tab.click("Play")
  wait(6s)
  expect subtitle(tab) == "8:04 pm The gate leaves first"
}

test "a move is no step for Back or Undo, and the album keeps the usual order" {
  set_time_limit(120s)
  tab = open_tab(one_short_of_nine)
  explain(tab, "The bell is ringing", "The tangle")
  saved = tab.stored(:local, "album")
  tab.click("Scene 8: The alarm clock")
  for _ in 0..2 { tab.click("Move earlier") }
  expect tab.is_visible("Scene 6: The alarm clock") and tab.stored(:local, "album") == saved
  if each(true, false) { tab.back() } else { tab.click("Undo") }
  expect tab.address() == one_short_of_nine
  expect scores(tab, 1)[1] == "9 causes"
  watch_kite_tale(tab)
  expect titles(tab) == usual_titles and tab.address() == nine
}

test "Watch drops the order of the very tale that's showing, and Back returns to it" {
  set_time_limit(120s)
  tab = open_tab(nine)
  tab.click("Undo")
  explain(tab, "The bell is ringing", "The tangle")
  tab.click("Scene 8: The alarm clock")
  for _ in 0..4 { tab.click("Move earlier") }
  watch_kite_tale(tab)
  expect titles(tab) == usual_titles and tab.address() == nine
  expect subtitle(tab) == "8:00 pm Pip lets go of a kite"
  tab.back()
  expect titles(tab) == early_alarm_titles and tab.address() == early_alarm
}

test "taking a cause out drops the order, and Undo doesn't bring it back" {
  set_time_limit(120s)
  tab = with_early_alarm()
  take_out(tab, "The alarm clock")
  expect tab.address()
    == "/?tale=life_raft-clean_sweep-reflection-floating_gate-mother-cloudburst-lantern"
  tab.click("Undo")
  expect tab.address() == nine and titles(tab) == usual_titles
}

test "starting over drops the order" {
  set_time_limit(120s)
  tab = open_tab(early_alarm)
  tab.click(each("Start over", "Explain it another way"))
  expect tab.address() == "/?tale="
}

test "a scene is moved by keyboard, and the focus stays near when it can go no further" {
  set_time_limit(120s)
  tab = open_tab(nine)
  tab.resize(each(390, 1280), 800)
  tab.click("Scene 3: The tangle")
  tab.focus("Move later")
  for _ in 0..3 { tab.press("enter") }
  expect tab.is_visible("Scene 6: The tangle") and news(tab) == ["“The tangle” is now scene 6."]
  expect tab.is_focused("Move later") and not tab.overflows_horizontally(css("html"))

  // The alarm clock is next but one, so the second of these presses is one too many.
  for _ in 0..2 { tab.press("space") }
  expect tab.is_visible("Scene 7: The tangle") and tab.is_focused(role(:group, "Move this scene"))
  tab.press("tab")
  expect tab.is_focused("Move earlier")
}

test "each click of a double click moves the scene" {
  set_time_limit(120s)
  tab = open_tab(nine)
  tab.click("Scene 8: The alarm clock")
  tab.double_click("Move earlier")
  expect tab.is_visible("Scene 6: The alarm clock")
}
