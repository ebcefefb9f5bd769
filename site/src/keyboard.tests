// A button that's reached by keyboard can be seen.
import test_tabs { BrowserTab, css, wait }
import ./steps { is_in_view, longest, nine, open_sized, scroll_to_foot, two_frames }

with test_tabs

// This gives the page time to scroll.
fn press(tab: BrowserTab, key: Str) {
  tab.press(key)
  wait(50ms)
}

fn press_until(tab: BrowserTab, key: Str, target: Str) {
  for _ in 0..50 {
    press(tab, key)
    if tab.is_focused(target) { return }
  }

  panic("the focus never came to {target}")
}

test "a card that's reached by Tab is clear of the board's arrows" {
  set_time_limit(120s)
  (tale, card) = each(
    (nine, "Take out: The gate leaves first"),
    (two_frames, "Explain: A goat is in the mayor’s car"),
  )
  tab = open_sized(tale, 390, 844)
  tab.focus("The chain of causes")
  press_until(tab, "tab", card)
  expect is_in_view(tab, ":focus", 390, 844)
}

// Tabs from `first` to the board's last card and back, and names each button that wasn't in view.
fn hidden_on_the_way(tab: BrowserTab, first: Str, width: Int, height: Int) -> List<Text> {
  var hidden = List<Text>(), cards = Set<Text>()
  tab.focus(first)
  for (key, end) in [("tab", css(".knot:nth-last-child(2) button")), ("shift+tab", first)] {
    while not tab.is_focused(end) {
      press(tab, key)
      if tab.count(css("button:focus")) == 0 { continue }
      name = tab.name_of(css(":focus"))
      if tab.count(css(".knot :focus")) > 0 { cards.add(name) }
      if not is_in_view(tab, ":focus", width, height) { hidden.push("{key} to {name}") }
    }
  }

  expect cards.size == tab.count(css(".knot button"))
  hidden
}

test "every card is wholly in view when it's reached, from either side" {
  set_time_limit(5m)
  (width, height) = each((390, 664), (320, 568), (844, 390), (1366, 650))
  tab = open_sized(each(longest, two_frames), width, height)
  if tab.count(css(".cinema")) > 0 { tab.click("Pause") }
  expect hidden_on_the_way(tab, "The chain of causes", width, height) == []
}

test "a click or a tap selects a card that's partly under an arrow" {
  set_time_limit(120s)
  tab = open_sized(nine, 390, 844)
  scroll_to_foot(tab)
  card = "Take out: The gate leaves first"
  expect tab.bounding_box(card).overlaps(tab.bounding_box("Scroll the board right"))
  if each(true, false) {
    tab.point_at(card, 5.0, 5.0)
    tab.pointer_down()
    wait(0.1s)
    tab.pointer_up()
  } else {
    tab.finger_down(card, 5.0, 5.0)
    wait(0.1s)
    tab.finger_up()
  }

  expect tab.texts(css("dialog h2")) == ["Take out “The gate leaves first”?"]
}

test "on a phone, Shift+Tab from the board or from a scene keeps each button below the film" {
  set_time_limit(120s)
  (width, height) = each((390, 844), (390, 700), (390, 664), (320, 568))
  tab = open_sized(nine, width, height)
  var scenes = List<Text>()
  for i, title in tab.texts(css(".scene span")) { scenes.push("Scene {i + 1}: {title}") }

  // Shift+Tab passes over a Move button that's disabled.
  var above: List<Text> = ["Explain it another way", "Copy link"]
  is_from_board = each(true, false)
  if is_from_board {
    tab.click("Pause")
    press_until(tab, "tab", "Take out: Special delivery")
    press(tab, "shift+tab")
    expect tab.is_focused("The chain of causes")
    above.extend(scenes)
  } else {
    tab.click("Scene 10: A raft for four hands")
    above.push("Move earlier")
    above.extend(scenes[..9])
  }

  for button in reverse above {
    press(tab, "shift+tab")
    expect tab.is_focused(button) and is_in_view(tab, ":focus", width, height)
    film = tab.bounding_box(css(".cinema"))
    expect film.y < tab.bounding_box(button).y
    if is_from_board and button == scenes[0] { expect film.y == 3.0 }
  }

  expect scenes.size == 11
}

type Screen = film | loose_ends | causes

test "every button on the page is wholly in view when it's reached, from either side" {
  set_time_limit(5m)
  (screen, (width, height)) = (each(Screen.all), each((320, 568), (900, 500)))
  tab = open_sized(if screen == :film { nine } else { two_frames }, width, height)
  match screen {
    :film => {
      // This pauses the film, and enables both Move buttons.
      tab.click("Scene 8: The alarm clock")
      tab.click("Move earlier")
    }
    :loose_ends => {}
    :causes => tab.click("A goat is in the mayor’s car")
  }

  expect hidden_on_the_way(tab, "Undo", width, height) == []
}

test "the notice that the link was copied doesn't cover the buttons that come next" {
  set_time_limit(120s)
  tab = open_sized(nine, 320, 568)
  tab.click("Pause")
  tab.press_in("Copy link", "enter")
  for _ in 0..7 {
    press(tab, "tab")
    expect tab.count(css(".toast")) == 1 and is_in_view(tab, ":focus", 320, 568)
  }
}

test "a tall cause is wholly in view, in a window that has only just room for it" {
  set_time_limit(120s)
  tab = open_sized(two_frames, 320, 490)
  tab.click(css(".loose-ends li:first-child button"))
  press_until(tab, "tab", "The emergency anthem")
  expect is_in_view(tab, ":focus", 320, 490)
}

// A window of 320 has this width beside its scroll bar.
test "the film doesn't grow over the button that has the focus, when a subtitle is longer" {
  set_time_limit(120s)
  tab = open_sized(longest, 305, 568)
  tab.focus("The chain of causes")
  var heights = List<F64>()
  for _ in 0..18 {
    tab.press("shift+tab")
    press(tab, "enter")
    expect is_in_view(tab, ":focus", 305, 568)
    heights.push(tab.bounding_box(css(".cinema")).height)
  }

  expect any i in 1..heights.size { heights[i] > heights[i - 1] }
}
