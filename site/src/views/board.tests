import test_tabs { BrowserTab, css, open_tab, role, wait }
import ../steps { explain, is_in_view, longest, nine, open_sized, scroll_to_foot, two_frames }

with test_tabs

test "the board shows each cause and loose end, strung to what it leads to" {
  tab = open_tab("/?tale=life_raft")
  expect tab.texts(css(".board h2 small")) == ["1 cause"]
  expect tab.texts(css(".knot .label")) == [
    "The enemies are in the river",
    "The piano is afloat",
    "A goat is in the mayor’s car",
    "A raft for four hands",
    "Morning",
  ]

  // The raft is at (150, 28), above the goat. Both lead to the morning, and two facts lead to the
  // raft.
  expect tab.count(css(".strings path")) == 4
  for path in [
    "M150 28h38c18 0 6 48 24 48h38",
    "M150 124h38c18 0 6 -48 24 -48h38",
    "M50 28h38c18 0 6 0 24 0h38",
    "M50 124h38c18 0 6 -96 24 -96h38",
  ] {
    expect tab.count(css(".strings path[d='{path}']")) == 1
  }

  raft = tab.attribute(css(".knot", showing: "A raft for four hands"), "style") else ""
  expect raft.contains("50%") and raft.contains("28px")
}

test "a loose end can be picked from the board" {
  tab = open_tab("/?tale=life_raft")
  tab.click("Explain: The piano is afloat")
  expect tab.texts(css(".panel h2")) == ["The piano is afloat."]
}

test "a chosen cause's passage can be read again by keyboard" {
  tab = open_tab("/?tale=high_water")
  tab.focus("Explain: A goat is in the mayor’s car")
  tab.press("tab")
  wait(1s)
  expect tab.texts(role(:tooltip)) == [story(:high_water)]
}

const left = "Scroll the board left"
const right = "Scroll the board right"

fn arrows(tab: BrowserTab) -> List<Str> {
  wait(0.5s)
  [left, right].filter(arrow => tab.is_visible(arrow))
}

const first_card = ".knot:first-of-type"
const last_card = ".knot:last-of-type"

test "a board that's wider than its box has an arrow at each side that has more" {
  set_time_limit(120s)
  tab = open_tab(two_frames)
  tab.resize(390, 800)
  scroll_to_foot(tab)
  expect tab.texts(css("{last_card} .label")) == ["Morning"]
  expect arrows(tab) == [right] and not is_in_view(tab, last_card, 390, 800)
  expect not tab.overflows_horizontally(css("html"))
  for _ in 0..5 {
    if arrows(tab).has(right) { tab.click(right) }
  }

  expect arrows(tab) == [left] and is_in_view(tab, last_card, 390, 800)
  tab.resize(1280, 800)
  expect arrows(tab) == []
}

test "the arrows work by keyboard, and one that goes leaves the focus on the board" {
  set_time_limit(120s)
  tab = open_tab(nine)
  tab.resize(390, 800)
  scroll_to_foot(tab)
  expect tab.texts(css(":is({first_card}, {last_card}) .label"))
    == ["Pip lets go of a kite", "Morning"]
  for (arrow, other, end) in [(right, left, last_card), (left, right, first_card)] {
    expect arrows(tab) == [arrow]
    tab.focus(arrow)
    tab.press("enter")
    expect arrows(tab) == [left, right]
    tab.press("enter")
    expect arrows(tab) == [other] and is_in_view(tab, end, 390, 800)
    expect tab.is_focused("The chain of causes")
  }
}

test "the arrows follow the board as it grows, shrinks, and scrolls to the focus" {
  set_time_limit(120s)
  tab = open_tab("/?tale=rocket_piano")
  tab.resize(390, 800)
  expect arrows(tab) == []
  explain(tab, "The piano is afloat", "The shunt")
  expect arrows(tab) == [right]
  tab.click("Undo")
  expect arrows(tab) == []
  tab.visit(nine)
  tab.focus("Take out: A raft for four hands")
  expect arrows(tab).has(left)
}

test "in any window, the board's heading, its note and its cards each have a row to themselves" {
  set_time_limit(5m)

  // A window of 320 has this width beside its scroll bar, and the heading then takes two lines.
  tab = open_sized(each(longest, two_frames), 305, 800)
  for width in [305] + List.filled_by(24, i => 285 + 5 * i) + [600, 900, 1280] {
    tab.resize(width, 800)
    [board, heading, count, note, cork] = tab.bounding_boxes(
      css(".board, .board h2, .board h2 small, .board > p, .cork")
    ) else panic("the board has one of each")

    // The board has a border of one pixel.
    expect cork.width == board.width - 2.0
      and not tab.overflows_horizontally(css("html, .board h2"))
    expect not count.overlaps(note) and not heading.overlaps(note) and not note.overlaps(cork)
  }
}
