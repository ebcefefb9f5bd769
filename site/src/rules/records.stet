// The player's shortest tale for each mishap.
import json { Json }
import ./events { Event }
import ./facts { Fact }
import ./tale { Tale, retell }

// Every mishap has a tale this short, and none has a shorter one. A test searches to make sure.
pub const fewest_causes = 8

pub const mishaps = Fact.all.filter(fact => fact.kind == :mishap)

pub data Record { mishap: Fact, choices: List<Event> }
Record is Json

// Whether the choices would all be offered, and make a finished tale that begins with the mishap.
fn Record.plays(self) -> Bool { retell(@choices) is some(told) and told.mishap() == @mishap }

pub type Records { pub readonly best: List<Record> = [] }
  // A best tale is never lost, or replaced by a longer one.
  claim every method {
    every was in old @best {
      any now in @best {
        now.mishap == was.mishap and now.choices.size <= was.choices.size
      }
    }
  }

pub Records is Json

pub fn Records.new() -> Records { Records {} }

// A saved album whose entries haven't been read yet, and may be anything.
data Unread is Json { best: List<json.RawJson> = [] }

// Reads a saved album, which an edit or another version of the page may have spoiled.
pub fn read(text: Str) -> Records? {
  spec intact = json.try_decode<Records>(text)
  spec unread = json.try_decode<Unread>(text)
  claim (result is none) == (intact is none and unread is none)

  // It keeps every record that plays, and no other.
  claim if result is some(album) and intact is some(saved) {
    every record: Record {
      album.best.has(record) == (saved.best.has(record) and record.plays())
    }
  }

  // It does so even if other entries can't be read.
  claim if result is some(album) and intact is none and unread is some(saved) {
    every record: Record {
      is_saved = any entry in saved.best { json.try_decode<Record>(entry.text()) == record }
      album.best.has(record) == (is_saved and record.plays())
    }
  }

  // Trying the whole album first lets `stet check` refuse a change that would spoil saved ones.
  found = json.try_decode<Records>(text)?.best else try salvage(text)
  Records { best: found.filter(record => record.plays()) }
}

// Reads the entries one at a time, and leaves out those that aren't records.
fn salvage(text: Str) -> List<Record>? {
  album = try json.try_decode<Unread>(text)
  album.best.filter_map(entry => json.try_decode<Record>(entry.text()))
}

// The album is read from the browser, so it may have several records for one mishap.
pub fn Records.of(self, mishap: Fact) -> Record? {
  claim (result is none) == every other in @best { other.mishap != mishap }
  claim if result is some(record) {
    @best.has(record) and record.mishap == mishap and every other in @best {
      other.mishap != mishap or record.choices.size <= other.choices.size
    }
  }

  @best.filter(record => record.mishap == mishap).min_by(record => record.choices.size)
}

// Keeps a finished tale, unless its mishap has a shorter one already.
pub fn Records.enter(edit self, entry: Tale) {
  spec is_beaten = any was in old @best {
    was.mishap == entry.mishap() and was.choices.size < entry.choices.size
  }

  // The tale becomes its mishap's only record, and the other mishaps keep theirs.
  claim if entry.mishap() is some(mishap) and not is_beaten {
    every record: Record {
      @best.has(record)
        == if record.mishap == mishap {
          record.choices == entry.choices
        } else {
          (old @best).has(record)
        }
    }
  } else {
    identical(self, old self)
  }

  mishap = entry.mishap() else return
  if @of(mishap) is some(record) and record.choices.size < entry.choices.size { return }
  @best.retain(record => record.mishap != mishap)
  @best.push(Record { mishap, choices: entry.choices })
}
