// Why a cause isn't offered.
part of tale

// The other causes of a loose end, each with the reason why it isn't offered.
pub fn Tale.ruled_out(self, fact: Fact) -> List<(Event, Misfit)> {
  claim every cause: Event {
    result.any(row => row.0 == cause) == (cause.makes.has(fact) and @with_cause(cause) is none)
  }

  refused = causes_of(fact).filter(cause => @with_cause(cause) is none)
  rows = refused.map(cause => (cause, @misfit(cause)))
  prove every cause: Event { rows.any(row => row.0 == cause) == refused.has(cause) }
  rows
}

fn Tale.misfit(self, cause: Event) -> Misfit {
  if clash(@choices, cause) is some(misfit) { return misfit }
  for i, choice in @choices {
    if not can_have(@choices[..=i], cause) { return :dead_end(choice) }
  }

  panic("a cause of a loose end is offered if a finished tale can have it")
}
