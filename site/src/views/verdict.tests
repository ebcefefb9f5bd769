import test_tabs { css, open_tab }
import ../steps { longest }

with test_tabs

test "the longest tale is called a tall one" {
  set_time_limit(120s)
  expect open_tab(longest).texts(css(".verdict")) == [
    "One mishap and 16 causes. A magnificently tall tale. With cleverer causes, it can be done in 8. You can take a cause out on the board.",
  ]
}
