import test_tabs { css, open_tab, role, wait }

with test_tabs

test "the board shows each cause and loose end, strung to what it leads to" {
  tab = open_tab("/?tale=life_raft")
  expect tab.texts(css(".board h2 small")) == ["1 cause"]
  expect tab.texts(css(".knot .label")) == [
    "The enemies are in the river",
    "The piano is afloat",
    "A goat is in the mayor’s car",
    "A raft for four hands",
    "Morning",
  ]

  // The raft is at (150, 28), above the goat. Both lead to the morning, and two facts lead to the
  // raft.
  expect tab.count(css(".strings path")) == 4
  for path in [
    "M150 28h38c18 0 6 48 24 48h38",
    "M150 124h38c18 0 6 -48 24 -48h38",
    "M50 28h38c18 0 6 0 24 0h38",
    "M50 124h38c18 0 6 -96 24 -96h38",
  ] {
    expect tab.count(css(".strings path[d='{path}']")) == 1
  }

  raft = tab.attribute(css(".knot", showing: "A raft for four hands"), "style") else ""
  expect raft.contains("50%") and raft.contains("28px")
}

test "a loose end can be picked from the board" {
  tab = open_tab("/?tale=life_raft")
  tab.click("Explain: The piano is afloat")
  expect tab.texts(css(".panel h2")) == ["The piano is afloat."]
}

test "a chosen cause's passage can be read again by keyboard" {
  tab = open_tab("/?tale=high_water")
  tab.focus("Explain: A goat is in the mayor’s car")
  tab.press("tab")
  wait(1s)
  expect tab.texts(role(:tooltip)) == [story(:high_water)]
}
