import test_tabs { css, open_tab }

with test_tabs

test "the piano is drawn on its mark, with its pin at the top" {
  tab = open_tab("/")
  piano = tab.attribute(css(".stage [data-fact=piano_in_palm]"), "style") else ""
  pin = tab.attribute("Pin 1: A piano is in the palm tree", "style") else ""
  expect piano.contains("translate(1000px, 318px)")
  expect pin.contains("left: 62%") and pin.contains("top: 15%")
}
