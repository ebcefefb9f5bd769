import test_tabs { css, open_tab }
import ../steps { explain, standing }

with test_tabs

test "each mishap shows the best that's still possible, with a star for an 8" {
  set_time_limit(120s)
  tab = open_tab("/")
  expect tab.is_visible("Best still possible")
  expect standing(tab) == ["8 causes ★", "8 causes ★", "8 causes ★", "8 causes ★"]
  explain(tab, "Two enemies are engaged", "The accidental duet")
  expect standing(tab) == ["9 causes", "9 causes", "9 causes", "9 causes"]
  tab.visit("/?tale=life_raft-mother")
  expect standing(tab) == ["8 causes ★", "8 causes ★", "9 causes", "8 causes ★"]
  tab.visit("/?tale=speech-sting")
  expect standing(tab) == ["9 causes", "10 causes", "9 causes", "Out of reach"]
}

test "each number is under its mishap's picture, which a screen reader names" {
  tab = open_tab("/")
  expect tab.texts(css(".prospects .name")).map(name => name.lower_ascii())
    == ["sandwich", "kite", "ball", "sneeze"]
  for i, mishap in mishaps {
    picture = ".prospects li:nth-child({i + 1}) .picture"
    expect tab.name_of(css(picture)) == mishap.sentence
    expect tab.count(css("{picture} [data-fact={mishap.name}]")) == 1
  }
}

test "the numbers stay while a fact is open, and its offers show none" {
  tab = open_tab("/?tale=speech-sting")
  tab.click("Two enemies are engaged")
  expect standing(tab) == ["9 causes", "10 causes", "9 causes", "Out of reach"]
  offers = tab.texts(css(".cause"))
  expect not offers.is_empty() and offers.all(text => not text.bytes.any(byte => byte.is_digit()))
}
