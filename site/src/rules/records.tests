import ./events { causes_of }
import ./fit { clash }
import ./timeline { loose_ends }
import ./tale { retell }

// Every finished tale that begins with these choices, and adds no more than `spare` to them.
fn finishes(choices: [Event], spare: Int) -> List<List<Event>> {
  unexplained = loose_ends(choices).filter(fact => fact.kind == :odd)
  next = unexplained.first() else return [choices]
  if spare == 0 { return [] }
  causes_of(next)
    .filter(cause => clash(choices, cause) is none)
    .flat_map(cause => finishes(choices + [cause], spare - 1))
}

test "each mishap can explain the morning in the fewest causes, and none can in fewer" {
  set_time_limit(120s)
  shortest = finishes([], fewest_causes)
  expect shortest.all(choices => choices.size == fewest_causes)
  var records = Records {}
  for choices in shortest {
    records.enter(retell(choices) else panic("it can't be played"))
  }

  expect mishaps.size == 4 and mishaps.all(mishap => records.of(mishap) is not none)
  expect records.best.size == 4
}

test "an unfinished tale sets no record" {
  var records = Records {}
  records.enter(retell([:speech, :picnic]) else panic("it can't be played"))
  expect records.best == []
}
