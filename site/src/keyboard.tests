// A button that's reached by keyboard can be seen.
import test_tabs { BoundingBox, BrowserTab, css, wait }
import ./steps { nine, open_sized }

with test_tabs

const framed = "/?tale=rocket_piano-shunt-top_note"
const focused = css(":focus")

// The browser scrolls by whole pixels, so an edge may be out by half of one.
fn is_within(inner: BoundingBox, outer: BoundingBox) -> Bool {
  inner.x >= outer.x - 0.5
    and inner.y >= outer.y - 0.5
    and inner.x + inner.width <= outer.x + outer.width + 0.5
    and inner.y + inner.height <= outer.y + outer.height + 0.5
}

// What cuts off or covers some of the button that has the focus.
fn in_the_way(tab: BrowserTab, width: Int, height: Int) -> List<Text> {
  wait(50ms)
  button = tab.bounding_box(focused)
  window = BoundingBox { x: 0.0, y: 0.0, width: F64(width), height: F64(height) }
  var found: List<Text> = if is_within(button, window) { [] } else { ["the window's edge"] }
  for box in [".cork", ".panel"] {
    is_in_box = tab.count(css("{box} :focus")) > 0
    if is_in_box and not is_within(button, tab.bounding_box(css(box))) { found.push(box) }
  }

  for cover in [".more"] {
    others = css("{cover}:not(:focus-within)")
    is_covered = tab.count(others) > 0 and tab.bounding_boxes(others).any(it => it.overlaps(button))
    if is_covered { found.push(cover) }
  }

  found
}

fn press_until(tab: BrowserTab, key: Str, target: Str) {
  for _ in 0..50 {
    tab.press(key)
    if tab.is_focused(target) { return }
  }

  panic("the focus never came to {target}")
}

test "a card that's reached by Tab is clear of the board's arrows" {
  set_time_limit(120s)
  (tale, card) = each(
    (nine, "Take out: The gate leaves first"),
    (framed, "Explain: A goat is in the mayor’s car"),
  )
  tab = open_sized(tale, 390, 844)
  tab.focus("The chain of causes")
  press_until(tab, "tab", card)
  expect in_the_way(tab, 390, 844) == []
}
