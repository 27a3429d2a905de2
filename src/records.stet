// A module's configuration, as the versioned record that its neighbours keep copies of.
import bytes { Bytes }

// `generation` rises with each part that's fitted in one place in the vehicle, and `revision` with
// each record that one of those parts issues. A change that gives its version may skip ahead in
// either. A replacement can't know its predecessor's last revision, so the generation is what keeps
// it from reusing a version.
pub data Version { generation: Int, revision: Int }

pub Version is Ordered
pub Version is Bytes

// Every other claim about versions relies on this order.
pub proof fn generation_outranks_revision(a: Version, b: Version) {
  claim (a < b)
    == (a.generation < b.generation or (a.generation == b.generation and a.revision < b.revision))
}

pub Version is Shown {
  fn text(self) -> Text { "{@generation}.{@revision}" }
}

// `fields` maps a field's name to its value. A field that's undecided is left out.
pub data Record { version: Version, fields: Map<Text, Text> }

pub Record is Bytes

// Two records of one version only differ if one is damaged. The incoming one wins that tie, so that
// an owner repairs a copy by sending it again.
pub fn merge(held: Record, incoming: Record) -> Record {
  // Fields are never mixed: the result is one of the two records, whole.
  claim identical(result, held) or identical(result, incoming)
  claim result.version >= held.version and result.version >= incoming.version
  claim if held.version == incoming.version { identical(result, incoming) }

  if held.version > incoming.version { held } else { incoming }
}
