// Describes a finished run for a person to read.
import unicode
import ./board { Board }
import ./records { Record, Version }
import ./scenario { Action }
import ./vehicle { Note, Refusal, Vehicle }
import ./voting { Backup, Rebuild }

// `is_complete` says whether every module ended with a value in each of its fields.
pub data Report { text: Text, is_complete: Bool }

pub fn describe(car: Vehicle) -> Report {
  var text = "", is_complete = true
  for note in car.history {
    text.add("{"{note.time}".pad_start(7)} ms  {note.name} {describe_outcome(note)}\n")
  }

  var rows = List<List<Text>>()
  for name, fitted in car.boards {
    record = fitted.held(name)
    if record?.fields.size != fitted.part.field_names.size { is_complete = false }
    rows.push([name, if fitted.is_on() { "on" } else { "off" }] + describe_state(fitted, record))
  }

  if not text.is_empty() { text.add("\n") }
  text.add("At the end:\n{unicode.format_table(rows, [])}\n")

  traffic = car.network.traffic
  text.add("Messages: {traffic.sent} sent, {traffic.lost} lost, {traffic.duplicated} duplicated\n")
  Report { text, is_complete }
}

fn describe_outcome(note: Note) -> Text {
  match note.outcome {
    :changed(version) => "changed to version {version}"
    :powered_off => "was powered off"
    :lost_power(:before_write) => "lost power just before storing an update"
    :lost_power(:after_write) => "lost power just after storing an update"
    :cut_called_off => "kept its power, since it had no update to store"
    :powered_on => "was powered on"
    :replaced => "was replaced with a blank module"
    :damaged(owner, version) => "was given a damaged copy of {owner} ({version})"
    :rebuilt(rebuild, issued_as) => describe_rebuild(rebuild, issued_as)
    :refused(action, refusal) => "wasn't {past_participle(action)}, since {reason(refusal)}"
  }
}

table past_participle(action: Action) -> Str {
  :set(_)                     => "changed"
  :power_off or :cut_power(_) => "powered off"
  :power_on                   => "powered on"
  :replace                    => "replaced"
  :damage(_, _)               => "given a damaged copy"
}

table reason(refusal: Refusal) -> Str {
  :is_off      => "it's off"
  :is_on       => "it's on"
  :is_blank    => "it's blank"
  :has_no_copy => "it has no copy yet"
}

fn describe_rebuild(rebuild: Rebuild, issued_as: Version) -> Text {
  var lines: List<Text> = ["rebuilt its configuration, as version {issued_as}"]
  if rebuild.sources.is_empty() {
    lines.push("drew on: nothing, since no neighbour had a copy")
  } else {
    lines.push("drew on: {list_copies(rebuild.sources)}")
  }

  if not rebuild.outdated.is_empty() { lines.push("too old: {list_copies(rebuild.outdated)}") }

  for field, value in rebuild.fields {
    votes = rebuild.sources.count(backup => backup.record.fields.get(field) == value)
    lines.push("decided: {field}={value} ({votes} of {rebuild.sources.size})")
  }

  for field in rebuild.undecided {
    votes = rebuild.sources.map(
      backup => "{backup.holder} has {backup.record.fields.get(field) else "no value"}"
    )
    lines.push(
      if votes.is_empty() {
        "undecided: {field}"
      } else {
        "undecided: {field} ({votes.join(", ")})"
      }
    )
  }

  lines.join("\n" + " ".repeat(14))
}

fn list_copies(backups: [Backup]) -> Text {
  backups.map(backup => "{backup.holder} ({backup.record.version})").join(", ")
}

// Returns the cells for a module's version and its fields.
fn describe_state(fitted: Board, record: Record?) -> List<Text> {
  own = record else {
    node = fitted.node() else return ["blank"]
    off = node.silent_neighbours().keys().join(", ")
    return ["blank", "waiting for {off}"]
  }

  values = own.fields.map((field, value) => "{field}={value}")
  undecided = fitted.part.field_names.filter(field => not own.fields.has(field))
  gaps: List<Text> = if undecided.is_empty() { [] } else { ["(undecided: {undecided.join(", ")})"] }
  ["{own.version}", (values + gaps).join(" ")]
}
