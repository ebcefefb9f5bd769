import test_tabs { BrowserTab, css, open_tab }
import ../steps { explain, kite_tale, listed, readme, scores, watch_kite_tale }

with test_tabs

// These two finish a tale of the kite, in 8 causes and in 9.
fn finish_with_salute(tab: BrowserTab) {
  tab.visit(kite_tale)
  tab.click("Undo")
  explain(tab, "The mayor is actually awake", "A one-gun salute")
}

fn finish_with_alarm_clock(tab: BrowserTab) {
  tab.visit(kite_tale)
  tab.click("Undo")
  explain(tab, "The mayor is actually awake", "The alarm clock")
  explain(tab, "The bell is ringing", "The tangle")
}

test "the album keeps the shortest tale for a mishap, and plays it again" {
  set_time_limit(120s)
  tab = open_tab("/")
  finish_with_alarm_clock(tab)
  expect tab.texts(css(".verdict")) == [
    "One mishap and 9 causes. The insurers may believe it, though it can be done in 8. You can take a cause out on the board.",
  ]
  expect scores(tab, 1) == ["Not yet told", "9 causes", "Not yet told", "Not yet told"]
  finish_with_salute(tab)
  expect tab.texts(css(".verdict")) == ["One mishap and 8 causes. It can’t be done in fewer!"]
  finish_with_alarm_clock(tab)
  tab.click("Explain it another way")
  tab.reload()
  expect listed(tab).size == 3 and scores(tab, 1)[1] == "8 causes ★"
  watch_kite_tale(tab)
  expect tab.count(css(".scene")) == 10 and tab.count(css("dialog")) == 0
}

test "a copied link plays for a friend, but doesn't fill their album" {
  set_time_limit(120s)
  tab = open_tab("/")
  finish_with_salute(tab)
  tab.click("Copy link")
  link = tab.copied() else panic("nothing was copied")
  expect link.starts_with("http") and link.ends_with(kite_tale)
  friend = open_tab(kite_tale, browser: "friend")
  expect friend.texts(css(".scene span")) == tab.texts(css(".scene span"))
  expect scores(friend, 0).all(score => score == "Not yet told")
}

test "a friend's tale is yours once you choose its last cause, and then wins a tie" {
  set_time_limit(120s)
  tab = open_tab("/")
  finish_with_alarm_clock(tab)
  own = tab.address()
  friends = own.replace("tangle", "bullseye")
  tab.visit(friends)
  watch_kite_tale(tab)
  expect tab.address() == own
  tab.visit(friends)
  tab.click("Undo")
  explain(tab, "The bell is ringing", "Bullseye")
  watch_kite_tale(tab)
  expect tab.address() == friends
}

test "two tabs fill the same album" {
  set_time_limit(120s)
  first = open_tab("/")
  second = open_tab("/?tale=catapult-reflection-fright-rescue-sluice_rope-inspection-bless_you")
  second.click("The palm is bent double")
  finish_with_alarm_clock(first)
  second.click("The long bow")
  expect scores(first, 2) == ["Not yet told", "9 causes", "Not yet told", "8 causes ★"]
}

test "Watch starts a tale again, even if it's the one that has just ended" {
  tab = open_tab("/")
  finish_with_salute(tab)
  tab.click("Scene 10: Morning")
  watch_kite_tale(tab)
  expect tab.texts(css(".scene[aria-current] span")) == ["Pip lets go of a kite"]
  expect tab.is_visible("Pause")
}

test "an album from an earlier visit is read, and keeps its tale when another mishap's is added" {
  set_time_limit(120s)
  tab = open_tab("/")
  choices =
    `"catapult","reflection","fright","rescue","sluice_rope","inspection","bless_you","current"`
  tab.store(:local, "album", `{"best":[{"mishap":"sneeze","choices":[` + choices + "]}]}")
  finish_with_alarm_clock(tab)
  expect scores(tab, 2) == ["Not yet told", "9 causes", "Not yet told", "8 causes ★"]
  tab.click("Album 2/4")
  tab.click("Watch: Pip sneezes")
  expect tab.count(css(".scene")) == 10
}

test "a saved record that doesn't play isn't shown, and doesn't keep a real tale out" {
  set_time_limit(120s)
  tab = open_tab("/")
  tab.store(:local, "album", `{"best":[{"mishap":"kite","choices":["picnic"]}]}`)
  finish_with_alarm_clock(tab)
  expect scores(tab, 1) == ["Not yet told", "9 causes", "Not yet told", "Not yet told"]
  watch_kite_tale(tab)
  expect tab.count(css(".scene")) == 11
}

const starred_sneeze = `{"mishap":"sneeze","choices":["catapult","reflection","fright","rescue","sluice_rope","inspection","bless_you","current"]}`

fn open_with_album(saved: Str) -> BrowserTab {
  tab = open_tab("/")
  tab.store(:local, "album", saved)
  tab.reload()
  tab
}

test "a starred tale outlasts the records beside it that can't be read" {
  set_time_limit(120s)
  entries = each(
    starred_sneeze + `,{"mishap":"ball","choices":["kraken"]}`,
    `{"mishap":"banana","choices":[]},{"mishap":"kite"},7,null,` + starred_sneeze,
  )
  tab = open_with_album(`{"best":[` + entries + "]}")
  expect scores(tab, 1) == ["Not yet told", "Not yet told", "Not yet told", "8 causes ★"]
  tab.click("Album 1/4")
  tab.click("Watch: Pip sneezes")
  expect tab.count(css(".scene")) == 10 and tab.is_visible("Scene 1: Pip sneezes")

  tab.visit("/?tale=life_raft-mother-cloudburst-lantern-clean_sweep-floating_gate-reflection")
  explain(tab, "The mayor is actually awake", "A one-gun salute")
  tab.reload()
  expect scores(tab, 2) == ["Not yet told", "8 causes ★", "Not yet told", "8 causes ★"]
}

// The page reads with the browser's own parser, which the tests of the rules don't.
test "a starred tale outlasts an entry that strains the JSON reader" {
  set_time_limit(120s)
  entry = each(
    "[".repeat(100_000) + "]".repeat(100_000),
    `{"mishap":"kite","choices":` + "[".repeat(5_000) + "]".repeat(5_000) + "}",
    `{"mishap":"kite","mishap":"ball","choices":[]}`,
    `{"mishap":"\ud800","choices":["\u0000"]}`,
    `{"__proto__":null,"toJSON":1,"mishap":"constructor","choices":["toString"]}`,
    "1e999",
  )
  tab = open_with_album(`{"best":[` + entry + "," + starred_sneeze + "]}")
  finish_with_salute(tab)
  expect scores(tab, 2) == ["Not yet told", "8 causes ★", "Not yet told", "8 causes ★"]
}

test "a spoiled album shows as an empty one, and is then kept under a name that the README gives" {
  set_time_limit(120s)
  (saved, name) = each(
    ("not JSON", "album.unread"),
    ("not json", "album.unread"),
    ("null", "album.unread"),
    ("7", "album.unread"),
    (`"album"`, "album.unread"),
    ("[" + starred_sneeze + "]", "album.unread"),
    (`{"best":[` + starred_sneeze, "album.unread"),
    (`{"best":7}`, "album.unread"),
    (`{"best":` + starred_sneeze + "}", "album.unread"),
    (`{"best":null}`, "album.replaced"),
    (`{"best":[7]}`, "album.replaced"),
    (`{"worst":[` + starred_sneeze + "]}", "album.replaced"),
    (starred_sneeze, "album.replaced"),
  )
  tab = open_with_album(saved)
  expect scores(tab, 0).all(score => score == "Not yet told")
  finish_with_salute(tab)
  expect scores(tab, 1) == ["Not yet told", "8 causes ★", "Not yet told", "Not yet told"]
  expect tab.stored(:local, name) == saved and readme.contains("`{name}`")
}
