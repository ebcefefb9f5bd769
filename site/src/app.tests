import test_tabs { css, open_tab }

with test_tabs

test "the page opens on the morning after" {
  tab = open_tab("/")
  expect tab.count(css(".stage .light-morning [data-fact=piano_in_palm]")) == 1
  expect tab.count(css(".stage [data-fact=goat_in_car]")) == 1
  expect tab.count(css(".stage [data-fact=engaged]")) == 1
}
