// Helpers that several modules' tests share.
import error
import random
import ./records { Record, Version }
import ./storage { Entry, Flash }

pub fn version(generation: Int, revision: Int) -> Version { Version { generation, revision } }

// Makes a record from a text such as "variant=EU trim=3".
pub fn record(generation: Int, revision: Int, fields: Str) -> Record {
  var values = Map<Text, Text>()
  for word in fields.words() {
    (name, value) = word.cut('=')
    values[name] = value else panic("expected name=value")
  }

  Record { version: version(generation, revision), fields: values }
}

// These are small enough that a module is often at, just below or just above the one that's drawn.
pub fn draw_version(edit rng: random.Rng) -> Version {
  version(rng.between(1, 4), rng.between(1, 4))
}

// A flash memory that lists what's written to it, and fails every write while `is_broken` is set.
pub data FakeFlash { entries: List<Entry> = [], is_broken: Bool = false }

pub FakeFlash is Flash {
  fn write(edit self, entry: Entry) {
    if @is_broken { fail error.other("the flash is broken") }
    @entries.push(entry)
  }

  fn compact(self, _held: Map<Text, Record>) {}
}
