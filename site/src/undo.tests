// Undo, and when it starts afresh.
import test_tabs { BrowserTab, css, open_tab, role }
import ./steps { explain, nine, one_short_of_nine, take_out, watch_kite_tale }

with test_tabs

fn undone(tab: BrowserTab) -> Text {
  tab.click("Undo")
  tab.address()
}

test "Undo takes back each take-out, and then the address's last cause" {
  set_time_limit(120s)
  tab = open_tab(nine)
  take_out(tab, "A raft for four hands")
  take_out(tab, "The cloudburst")
  expect undone(tab) == "/?tale=mother-floating_gate-alarm_clock-cloudburst-lantern-tangle"
  expect undone(tab) == nine
  expect tab.is_visible("Pause") and tab.is_visible("Album 0/4")
  expect undone(tab) == one_short_of_nine
}

test "Undo works from an empty board, until nothing is left" {
  set_time_limit(120s)
  tab = open_tab("/?tale=speech-sting")
  take_out(tab, "Light reading")
  expect tab.count(css(".knot")) == 0
  expect undone(tab) == "/?tale=speech-sting"
  expect undone(tab) == "/?tale=speech"
  tab.click("Undo")
  expect tab.is_disabled("Undo")
}

test "Undo takes back choices and take-outs alike, latest first" {
  set_time_limit(120s)
  tab = open_tab("/?tale=duet-speech")
  explain(tab, "The goat is loose in the square", "A personal best")
  take_out(tab, "Light reading")
  explain(tab, "A goat is in the mayor’s car", "The leap of faith")
  for address in ["duet", "duet-speech-sting", "duet-speech", "duet"] {
    expect undone(tab) == "/?tale={address}"
  }
}

type Opening = reload | back | forward | start_over | watch

test "once a tale is opened, Undo knows nothing of the steps before" {
  set_time_limit(120s)
  tab = open_tab(steps.kite_tale)
  take_out(tab, "A one-gun salute")
  explain(tab, "The mayor is actually awake", "A one-gun salute")
  take_out(tab, "The other goat")
  take_out(tab, "Special delivery")
  match each(Opening.reload, :back, :forward, :start_over, :watch) {
    :reload => tab.reload()
    :back => tab.back()
    :forward => {
      tab.back()
      tab.forward()
    }
    :start_over => {
      tab.click("Start over")
      expect tab.is_disabled("Undo")
      return
    }
    :watch => watch_kite_tale(tab)
  }

  opened = tab.address()
  shorter = undone(tab)
  expect opened.starts_with("{shorter}-") and opened.count("-") == shorter.count("-") + 1
}

test "a step that's made after Back can be undone" {
  set_time_limit(120s)
  tab = open_tab("/?tale=speech-sting")
  take_out(tab, "Light reading")
  tab.back()
  take_out(tab, "Light reading")
  expect undone(tab) == "/?tale=speech-sting"
}
