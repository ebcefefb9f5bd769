// Moving a scene, and the order in the address.
import test_tabs { BrowserTab, css, open_tab, role, wait }
import ./steps { explain, listed, nine, oddities, subtitle }

with test_tabs

const usual_titles: List<Text> = [
  "Pip lets go of a kite", "Special delivery", "The tangle", "The cloudburst",
  "The gate leaves first", "The other goat", "A clean sweep", "The alarm clock",
  "Women and children first", "A raft for four hands", "Morning",
]

const early_alarm = "{nine}&scenes=lantern-tangle-alarm_clock-cloudburst-floating_gate-reflection-clean_sweep-mother-life_raft"

const early_alarm_titles: List<Text> = [
  "Pip lets go of a kite", "Special delivery", "The tangle", "The alarm clock", "The cloudburst",
  "The gate leaves first", "The other goat", "A clean sweep", "Women and children first",
  "A raft for four hands", "Morning",
]

fn titles(tab: BrowserTab) -> List<Text> { tab.texts(css(".scene span")) }

test "a link plays its scenes in the order that it lists" {
  set_time_limit(120s)
  tab = open_tab(early_alarm)
  expect titles(tab) == early_alarm_titles

  // Each row has a scene, and what's amiss on the stage as it ends.
  scenes: List<(Text, Text)> = [
    ("8:00 pm Pip lets go of a kite", "kite"),
    ("8:01 pm Special delivery", "fireworks"),
    ("8:02 pm The tangle", "bell_ringing fireworks kite_caught"),
    ("8:03 pm The alarm clock", "mayor_awake bell_ringing fireworks kite_caught"),
    ("8:04 pm The cloudburst", "mayor_awake flood bell_ringing fireworks kite_caught"),
  ]

  wait(5.5s)
  for (title, amiss) in scenes {
    expect subtitle(tab) == title
    expect oddities(tab).map(fact => fact.name).join(" ") == amiss
    wait(6.5s)
  }
}

test "a link whose list can't be used plays in the usual order" {
  set_time_limit(120s)

  // In the last of these, the bell would wake the mayor before it rang.
  scenes = each(
    "lantern-tangle",
    "kraken",
    "",
    "lantern-alarm_clock-tangle-cloudburst-floating_gate-reflection-clean_sweep-mother-life_raft",
  )
  tab = open_tab("{nine}&scenes={scenes}")
  expect titles(tab) == usual_titles and tab.is_visible("Pause") and tab.count(role(:alert)) == 0
}

test "a list does nothing to an unfinished tale, and goes with the next choice" {
  tab = open_tab("/?tale=speech-duet&scenes=duet-speech")
  expect listed(tab) == listed(open_tab("/?tale=speech-duet"))
  explain(tab, "The goat is loose in the square", "A personal best")
  expect tab.address() == "/?tale=speech-duet-sting"
}
