// The player's shortest tale for each mishap.
import json { Json }
import ./events { Event }
import ./facts { Fact }
import ./tale { Tale }

// Every mishap has a tale this short, and none has a shorter one. A test searches to make sure.
pub const fewest_causes = 8

pub const mishaps = Fact.all.filter(fact => fact.kind == :mishap)

pub data Record { mishap: Fact, choices: List<Event> }
Record is Json

pub data Records { best: List<Record> = [] }
Records is Json

pub fn Records.of(self, mishap: Fact) -> Record? {
  @best.first_where(record => record.mishap == mishap)
}

// Keeps a finished tale, unless its mishap has a shorter one already.
pub fn Records.enter(edit self, entry: Tale) {
  mishap = entry.mishap() else return
  if @of(mishap) is some(record) and record.choices.size < entry.choices.size { return }
  @best.retain(record => record.mishap != mishap)
  @best.push(Record { mishap, choices: entry.choices })
}
