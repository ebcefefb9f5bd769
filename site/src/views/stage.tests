import test_tabs { BrowserTab, css, open_tab, wait }

with test_tabs

test "the piano is drawn on its mark, with its pin at the top" {
  tab = open_tab("/")
  piano = tab.attribute(css(".stage [data-fact=piano_in_palm]"), "style") else ""
  pin = tab.attribute("Pin 1: A piano is in the palm tree", "style") else ""
  expect piano.contains("translate(1000px, 318px)")
  expect pin.contains("left: 62%") and pin.contains("top: 15%")
}

test "the pins are numbered as the list is" {
  tab = open_tab("/?tale=high_water")
  expect tab.texts(css(".stage .pin")) == ["1", "2", "3", "4"]
  expect tab.texts(css(".loose-end .pin")) == ["1", "2", "3", "4"]
  for i, sentence in tab.texts(css(".loose-end .sentence")) {
    expect tab.is_visible("Pin {i + 1}: {sentence}")
  }
}

// Unlike `click`, this doesn't look for a part of the target that nothing covers.
fn click_middle(tab: BrowserTab, target: Str) {
  (spot, page) = (tab.bounding_box(target), tab.bounding_box(css("main")))
  tab.point_at(css("main"), spot.x + spot.width / 2.0 - page.x, spot.y + spot.height / 2.0 - page.y)
  tab.pointer_down()
  tab.pointer_up()
}

test "a click on the goat's pin picks the goat, and not the dough behind her" {
  tab = open_tab("/?tale=second_rise-speech")
  wait(2s)
  click_middle(tab, css(".stage .pin", text: "2"))
  expect tab.texts(css(".panel h2")) == ["The goat is loose in the square."]
}
