// Why a list of events can be read back from its text: no name is empty, or has a hyphen.
part of link

spec fn is_list_of(text: [u8], events: [Event]) -> Bool {
  names = text.parts('-')
  names.size == events.size and every i in 0..events.size { names[i] == events[i].name.bytes }
}

proof fn is_written_as_a_list(events: [Event]) {
  require events.size > 0
  claim write(events).size > 0 and is_list_of(write(events), events)

  (earlier, last) = (events[..events.size - 1], events[events.size - 1])
  has_a_plain_name(last)
  parts_one(last.name, '-')
  if earlier.size > 0 {
    is_written_as_a_list(earlier)
    prove write(events).bytes == write(earlier).bytes + ['-'] + last.name.bytes
    parts_join(write(earlier), '-', last.name)
  } else {
    prove write(events) == last.name
  }
}

proof fn has_a_plain_name(event: Event) {
  claim event.name.size > 0 and not event.name.has('-')
  claim Event.from_name(event.name) == event

  prove are_names_plain
  prove Event.all[Int(event)] == event
}

// The build works this out, so that the prover needn't go through the table.
const are_names_plain = Event.all.all(
  event => event.name.size > 0 and not event.name.has('-') and Event.from_name(event.name) == event
)
