import test_tabs { BrowserTab, css, open_tab, wait }
import ../steps {
  explain, is_in_view, kite_tale, listed, nine, oddities, one_short_of_nine, open_sized,
  scroll_to_foot, subtitle, take_out, two_frames, watch_kite_tale,
}

with test_tabs

test "once one mishap is left, the whole tale plays forward to the opening picture" {
  set_time_limit(120s)
  tab = open_tab("/")
  opening_picture = oddities(tab)
  explain(tab, "Two enemies are engaged", "A raft for four hands")
  explain(tab, "A goat is in the mayor’s car", "Women and children first")
  explain(tab, "The river is in flood", "The cloudburst")
  explain(tab, "The fireworks are going off", "Special delivery")
  explain(tab, "The piano is afloat", "A clean sweep")
  explain(tab, "The goat is loose in the square", "The gate leaves first")
  explain(tab, "The piano is out in the square", "The other goat")
  expect listed(tab) == ["The mayor is actually awake", "Pip lets go of a kite"]
  explain(tab, "The mayor is actually awake", "A one-gun salute")

  // Each row has a scene, and what's amiss on the stage as it ends.
  scenes: List<(Text, Text)> = [
    ("8:00 pm Pip lets go of a kite", "kite"),
    ("8:01 pm Special delivery", "fireworks"),
    ("8:02 pm The cloudburst", "flood fireworks"),
    ("8:03 pm The gate leaves first", "goat_loose flood fireworks"),
    ("8:04 pm The other goat", "piano_in_square goat_loose quarrel flood fireworks"),
    ("8:05 pm A clean sweep", "piano_afloat goat_loose rivals_adrift flood fireworks"),
    (
      "8:06 pm A one-gun salute",
      "piano_afloat goat_loose rivals_adrift mayor_awake flood fireworks",
    ),
    (
      "8:07 pm Women and children first",
      "piano_afloat goat_in_car rivals_adrift car_on_bank mayor_on_bank flood fireworks",
    ),
    (
      "8:08 pm A raft for four hands",
      "piano_in_palm goat_in_car engaged car_on_bank mayor_on_bank palm_laden flood fireworks",
    ),
  ]

  wait(5.5s)
  for (title, amiss) in scenes {
    expect subtitle(tab) == title
    expect oddities(tab).map(fact => fact.name).join(" ") == amiss
    wait(6.5s)
  }

  expect subtitle(tab) == "6:30 am Morning"
  expect oddities(tab) == opening_picture and tab.count(css(".stage .light-morning")) == 1
  tab.click("Replay")
  expect subtitle(tab) == "8:00 pm Pip lets go of a kite" and tab.is_visible("Pause")
}

test "the riverbed is dry until the flood's scene" {
  tab = open_tab(kite_tale)
  expect tab.count(css(".stage .flood.up")) == 0
  tab.click("Scene 3: The cloudburst")
  expect tab.count(css(".stage .flood.up")) == 1
  expect tab.has_text(css(".subtitles .story"), "punctures the only cloud")
}

test "it can be paused, stepped through and played on" {
  tab = open_tab(kite_tale)
  tab.click("Pause")
  wait(1m)
  expect subtitle(tab) == "8:00 pm Pip lets go of a kite" and tab.is_disabled("Previous scene")
  tab.click("Next scene")
  tab.click("Play")
  wait(6s)
  expect subtitle(tab) == "8:02 pm The cloudburst"
  tab.click("Previous scene")
  wait(1m)
  expect tab.texts(css(".scene[aria-current] span")) == ["Special delivery"]
  tab.click("Scene 10: Morning")
  expect tab.is_disabled("Next scene") and tab.is_visible("Replay")
}

test "Undo stops the film, and a different ending plays from its start" {
  tab = open_tab(kite_tale)
  wait(30s)
  tab.click("Undo")
  wait(1m)
  explain(tab, "The mayor is actually awake", "The alarm clock")
  explain(tab, "The bell is ringing", "The tangle")
  expect subtitle(tab) == "8:00 pm Pip lets go of a kite"
  expect tab.texts(css(".scene span"))[1..3].sorted() == ["Special delivery", "The tangle"]
  expect tab.count(css(".scene")) == 11
}

test "a scene opens on what its event needs, before the event happens" {
  tab = open_tab(kite_tale)
  tab.click("Scene 2: Special delivery")
  tab.click("Play")
  wait(5.8s)
  expect subtitle(tab) == "8:02 pm The cloudburst" and oddities(tab) == [:fireworks]
  wait(1.5s)
  expect oddities(tab) == [:flood, :fireworks] and tab.texts(css(".stage .noise")) == ["Pop!"]
}

fn shows_film(tab: BrowserTab, width: Int, height: Int) -> Bool {
  is_in_view(tab, ".cinema", width, height, is_flush: true)
}

test "on a phone that's held sideways, the film is in view when it starts" {
  tab = open_tab(kite_tale)
  tab.resize(844, 390)
  tab.click("Undo")
  explain(tab, "The mayor is actually awake", "A one-gun salute")
  expect shows_film(tab, 844, 390)
}

test "the whole film is in view whenever it's asked for, whatever the window's shape" {
  set_time_limit(120s)
  (width, height) = each((390, 800), (375, 553), (768, 1024), (667, 320), (1366, 600), (1920, 700))
  tab = open_tab(kite_tale)
  tab.resize(width, height)
  tab.click("Undo")
  explain(tab, "Explain: The mayor is actually awake", "A one-gun salute")
  expect shows_film(tab, width, height)
  tab.click("Scene 9: A raft for four hands")
  expect shows_film(tab, width, height)
  watch_kite_tale(tab)
  expect shows_film(tab, width, height)
}

// It waits first, so that a film which is shown and then scrolled away again doesn't count.
fn starts_in_view(tab: BrowserTab, width: Int, height: Int) -> Bool {
  wait(0.5s)
  subtitle(tab) == "8:00 pm Pip lets go of a kite"
    and tab.is_visible("Pause")
    and shows_film(tab, width, height)
}

test "a reload starts the film in view, and it can then be scrolled away for good" {
  set_time_limit(120s)
  tab = open_sized(nine, 768, 1024)
  tab.click("Scene 8: The alarm clock")
  tab.click("Move earlier")
  scroll_to_foot(tab)
  tab.reload()
  expect starts_in_view(tab, 768, 1024) and tab.is_visible("Scene 7: The alarm clock")
  scroll_to_foot(tab)
  at_foot = tab.bounding_box(css(".board"))
  expect not shows_film(tab, 768, 1024)
  wait(14s)
  expect tab.texts(css(".scene[aria-current] span")) == ["The tangle"]
  expect tab.bounding_box(css(".board")) == at_foot
}

type Start =
  | link
  | reload
  | back
  | back_after_a_take_out
  | back_to_a_shorter_page
  | forward
  | forward_to_an_undo
  | forward_to_the_same_tale
  | undo
  | last_choice
  | watch
  | play
  | replay

// A key works on a button that has been scrolled away, where a click would scroll back to it first.
fn press_from_foot(tab: BrowserTab, button: Str) {
  tab.focus(button)
  scroll_to_foot(tab)
  tab.press("enter")
}

// Each start is tried on a tablet and on a phone that's held sideways, and one in two more windows.
fn starts_and_windows() -> List<(Start, Int, Int)> {
  Start.all.flat_map(start => [(start, 768, 1024), (start, 844, 390)])
    + [(Start.back_after_a_take_out, 820, 1180), (Start.back_after_a_take_out, 1366, 650)]
}

// Gets to `nine` by its link or by its last choice, whichever the start goes on from.
fn before_start(start: Start, width: Int, height: Int) -> BrowserTab {
  if start is :back_after_a_take_out | :forward_to_an_undo {
    return open_sized(nine, width, height)
  }

  tab = open_sized(one_short_of_nine, width, height)
  tab.click("The bell is ringing")
  press_from_foot(tab, "The tangle")
  tab
}

test "however the film is started, it's in view, and then lets the page be scrolled away" {
  set_time_limit(5m)
  (start, width, height) = each(starts_and_windows())
  tab = before_start(start, width, height)
  if start != :last_choice { scroll_to_foot(tab) }
  match start {
    :last_choice => {}
    :link => tab.visit(kite_tale)
    :reload => tab.reload()
    :back => {
      press_from_foot(tab, "Start over")
      tab.back()
    }
    :back_after_a_take_out => {
      take_out(tab, "The alarm clock")
      tab.back()
      expect tab.address() == nine
    }
    :back_to_a_shorter_page => {
      press_from_foot(tab, "Start over")
      tab.resize(width - 60, height)
      tab.back()
    }
    :forward => {
      tab.back()
      tab.forward()
    }
    :forward_to_an_undo => {
      take_out(tab, "The alarm clock")
      tab.click("Undo")
      scroll_to_foot(tab)
      tab.back()
      scroll_to_foot(tab)
      tab.forward()
    }
    :forward_to_the_same_tale => {
      tab.click("Scene 8: The alarm clock")
      tab.click("Move earlier")
      watch_kite_tale(tab)
      scroll_to_foot(tab)
      tab.back()
      tab.forward()
    }
    :undo => {
      take_out(tab, "The alarm clock")
      press_from_foot(tab, "Undo")
    }
    :watch => {
      press_from_foot(tab, "Album 1/4")
      tab.click("Watch: Pip lets go of a kite")
    }
    :play => {
      tab.click("Pause")
      press_from_foot(tab, "Play")
    }
    :replay => {
      tab.click("Scene 11: Morning")
      press_from_foot(tab, "Replay")
    }
  }

  expect starts_in_view(tab, width, height)
  scroll_to_foot(tab)
  wait(1s)
  expect not shows_film(tab, width, height)
}

test "a reload leaves an unfinished tale where it was scrolled to" {
  set_time_limit(120s)
  tab = open_sized(two_frames, 768, 1024)
  scroll_to_foot(tab)
  at_foot = tab.bounding_box(css("main"))
  tab.reload()
  wait(0.5s)
  expect at_foot.y < 0.0 and tab.bounding_box(css("main")) == at_foot
}

test "Back to the same tale doesn't start its film again, and shows it if it's playing" {
  set_time_limit(120s)
  is_paused = each(false, true)
  tab = open_sized(one_short_of_nine, 768, 1024)
  explain(tab, "The bell is ringing", "The tangle")
  tab.click("Scene 8: The alarm clock")
  tab.click("Move earlier")
  watch_kite_tale(tab)
  wait(7s)
  if is_paused { tab.click("Pause") }
  scroll_to_foot(tab)
  tab.back()
  wait(0.5s)
  expect tab.is_visible("Scene 7: The alarm clock") and subtitle(tab) == "8:01 pm Special delivery"
  if is_paused {
    wait(1m)
    expect tab.is_visible("Play") and subtitle(tab) == "8:01 pm Special delivery"
  } else {
    expect tab.is_visible("Pause") and shows_film(tab, 768, 1024)
  }
}
