import ./events { causes_of }
import ./fit { clash }
import ./samples { told }
import ./timeline { loose_ends }
import ./tale { retell }

const all_but_the_mayor: List<Event> = [
  :life_raft, :mother, :cloudburst, :lantern, :clean_sweep, :floating_gate, :reflection,
]

const in_eight: List<Event> = all_but_the_mayor + [Event.salute]
const in_nine: List<Event> = all_but_the_mayor + [Event.alarm_clock, Event.tangle]

// Every finished tale that begins with these choices, and adds no more than `spare` to them.
fn finished_within(choices: [Event], spare: Int) -> List<List<Event>> {
  unexplained = loose_ends(choices).filter(fact => fact.kind == :odd)
  next = unexplained.first() else return [choices]
  if spare == 0 { return [] }
  causes_of(next)
    .filter(cause => clash(choices, cause) is none)
    .flat_map(cause => finished_within(choices + [cause], spare - 1))
}

test "each mishap can explain the morning in the fewest causes, and none can in fewer" {
  set_time_limit(120s)
  shortest = finished_within([], fewest_causes)
  expect shortest.all(choices => choices.size == fewest_causes)
  var records = Records {}
  for choices in shortest {
    records.enter(retell(choices) else panic("it can't be played"))
  }

  expect mishaps.size == 4 and mishaps.all(mishap => records.of(mishap) is not none)
  expect records.best.size == 4
}

test "an unfinished tale sets no record" {
  var records = Records {}
  records.enter(retell([:speech, :picnic]) else panic("it can't be played"))
  expect records.best == []
}

// The page never saves two records for one mishap, but it reads whatever the browser holds.
test "the shortest tale is kept even if a saved album has a longer one ahead of it" {
  var records = Records {
    best: [Record { mishap: :kite, choices: in_nine }, Record { mishap: :kite, choices: in_eight }],
  }

  records.enter(told(in_nine))
  expect records.of(:kite)?.choices == in_eight
}

test "a saved record counts only if it's a finished tale of its own mishap" {
  good = Record { mishap: :kite, choices: in_nine }
  bad = each(
    Record { mishap: :kite, choices: [] },
    Record { mishap: :kite, choices: all_but_the_mayor },
    Record { mishap: :kite, choices: in_eight.reversed() },
    Record { mishap: :ball, choices: in_eight },
  )
  expect read(json.encode(Records { best: [bad, good] }))?.best == [good]
}

test "of two tales that are equally short, the newer is kept" {
  by_rocket = all_but_the_mayor + [Event.alarm_clock, Event.bullseye]
  var records = Records()
  records.enter(told(in_nine))
  records.enter(told(by_rocket))
  expect records.best == [Record { mishap: :kite, choices: by_rocket }]
}

// What an edit or another version of the page might leave in an album.
type Spoiled =
  | any_json(json.Sample)
  | mishap(Text)
  | cause(Text)
  | choices(json.Sample)
  | no_choices

fn Spoiled.text(self) -> Text {
  match self {
    :any_json(value) => value.tree().json()
    :mishap(name) => json.fill(`{"mishap": ?, "choices": []}`, name)
    :cause(name) => json.fill(`{"mishap": "kite", "choices": [?]}`, name)
    :choices(value) => json.fill(`{"mishap": "kite", "choices": ?}`, value.tree())
    :no_choices => `{"mishap": "kite"}`
  }
}

test "a good record is read, whatever comes before and after it" (
  before: List<Spoiled>,
  after: List<Spoiled>,
) {
  set_time_limit(120s)
  good = Record { mishap: :kite, choices: in_eight }
  entries = before.map(it => it.text()) + [json.encode(good)] + after.map(it => it.text())
  expect read(`{"best":[` + entries.join(",") + "]}")?.best == [good]
}
