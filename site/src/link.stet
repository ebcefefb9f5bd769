// A tale is kept in the page's address, so that it can be reloaded, shared, and undone with Back.
import ./rules/events { Event }

pub fn write(choices: [Event]) -> Text { choices.map(event => event.name).join("-") }

pub fn read(text: Str) -> List<Event>? {
  var choices = List<Event>()
  if text.is_empty() { return choices }
  for name in text.split('-') { choices.push(try Event.from_name(name)) }
  choices
}

expect write([:life_raft, :speech]) == "life_raft-speech"
expect read("life_raft-kraken") is none

test "what's written is read back" (choices: List<Event>) { expect read(write(choices)) == choices }
