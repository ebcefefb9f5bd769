// A tale is kept in the page's address, so that it can be reloaded, shared, and undone with Back.
// `tale` lists its causes as they were chosen, and `scenes` lists them as the film shows them.
import router
import ./rules/events { Event }
import ./rules/tale { Tale, retell }

part proofs/link

// The tale in the address, or none if it doesn't hold together.
pub fn tale_in_address() -> Tale? { retell(try read(router.query("tale") else "")) }

pub fn in_order_of_address(usual: Tale) -> Tale { read_scenes(usual, router.query("scenes")) }

// This is a step for Back.
pub fn go_to(choices: [Event]) { router.step(address(choices, none)) }

// This takes the present address's place, so it's no step for Back.
pub fn set_order(usual: Tale, moved: Tale) {
  router.replace(address(usual.choices, write_scenes(usual, moved)))
}

fn address(choices: [Event], scenes: Str?) -> Href {
  tale: Href = "?tale={write(choices)}"
  if scenes is some(listed) { "{tale}&scenes={listed}" } else { tale }
}

pub fn write(choices: [Event]) -> Text { choices.map(event => event.name).join("-") }

pub fn read(text: Str) -> List<Event>? {
  claim if text.is_empty() { result is some(events) and events.is_empty() }
  claim every events: List<Event> {
    if not text.is_empty() and is_list_of(text, events) { result == events }
  }

  var choices = List<Event>()
  if text.is_empty() { return choices }
  for at, name in text.split('-').list() {
    invariant every events: List<Event> {
      if is_list_of(text, events) { choices == events[..at] }
    }

    prove every event: Event {
      if name == event.name { Event.from_name(name) == event }
    } by {
      has_a_plain_name(event)
    }

    choices.push(try Event.from_name(name))
  }

  choices
}

// The usual order is left out of the address.
pub fn write_scenes(usual: Tale, moved: Tale) -> Text? {
  claim (result is none) == (moved.events == usual.events)

  if moved.events == usual.events { none } else { write(moved.events) }
}

// Returns the tale in the order that its address lists, or as it is if that list can't be used.
pub fn read_scenes(usual: Tale, text: Str?) -> Tale {
  // Whatever the address says, no scene is added, dropped or repeated.
  claim is_permutation(result.events, usual.events) and result.choices == usual.choices
  claim result.mishap() == usual.mishap()

  listed = text else return usual
  order = read(listed) else return usual
  usual.reordered(order) else usual
}

// A friend sees the scenes in the order that they were left in, whichever that is.
pub proof fn keeps_the_order(usual: Tale, moved: Tale) {
  require is_permutation(moved.events, usual.events)
  claim read_scenes(usual, write_scenes(usual, moved)).events == moved.events

  reads_back(moved.events)
}

pub proof fn reads_back(events: [Event]) {
  claim read(write(events)) == events

  if events.size > 0 { is_written_as_a_list(events) }
}

expect write([:life_raft, :speech]) == "life_raft-speech"
expect read("life_raft-kraken") is none

test "what's written is read back" (choices: List<Event>) { expect read(write(choices)) == choices }
