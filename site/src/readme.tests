import test_tabs { css, open_tab, wait }
import ./steps { explain, readme, subtitle }

test "the README's first game runs as it's shown" with test_tabs {
  set_time_limit(120s)
  text = readme.utf8_lossy()
  rows = text.cut_text("| The fact | Its cause |\n|-|-|\n").1 else panic("it has no such table")
  tab = open_tab("/")
  for row in rows.cut_text("\n\n").0.lines() {
    [_, fact, cause, _] = row.split('|').list() else panic("a row has two cells")
    explain(tab, fact.trim(), cause.trim())
  }

  // A sentence may be broken over two lines.
  prose = text.replace("\n", " ")
  verdict = tab.texts(css(".verdict")).join("")
  expect prose.contains("The page says \"{verdict}\"")
  expect prose.contains("starts with \"{subtitle(tab)}\"")
  expect prose.contains(" http://127.0.0.1:8080{tab.address()} ")
  wait(1m)
  expect prose.contains("a minute later with \"{subtitle(tab)}\"")
}
