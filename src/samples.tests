// Helpers that several modules' tests share.
import ./records { Record, Version }

pub fn version(generation: Int, revision: Int) -> Version { Version { generation, revision } }

// Makes a record from a text such as "variant=EU trim=3".
pub fn record(generation: Int, revision: Int, fields: Str) -> Record {
  var values = Map<Text, Text>()
  for word in fields.words() {
    (name, value) = word.cut('=')
    values[name] = value else panic("expected name=value")
  }

  Record { version: version(generation, revision), fields: values }
}
