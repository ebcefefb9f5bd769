import test_tabs { css, open_tab }

with test_tabs

test "the piano is drawn on its mark, with its pin at the top" {
  tab = open_tab("/")
  piano = tab.attribute(css(".stage [data-fact=piano_in_palm]"), "style") else ""
  pin = tab.attribute("Pin 1: A piano is in the palm tree", "style") else ""
  expect piano.contains("translate(1000px, 318px)")
  expect pin.contains("left: 62%") and pin.contains("top: 15%")
}

test "the pins are numbered as the list is" {
  tab = open_tab("/?tale=high_water")
  expect tab.texts(css(".stage .pin")) == ["1", "2", "3", "4"]
  expect tab.texts(css(".loose-end .pin")) == ["1", "2", "3", "4"]
  for i, sentence in tab.texts(css(".loose-end .sentence")) {
    expect tab.is_visible("Pin {i + 1}: {sentence}")
  }
}
