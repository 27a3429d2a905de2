// Describes a finished run for a person to read.
import unicode
import ./board { Board }
import ./history { Note, Refusal, VoteOutcome }
import ./records { Record }
import ./right_values { find_wrong }
import ./scenario { Action }
import ./vehicle { Vehicle }
import ./verdict { OwnRecords }
import ./voting { Backup }

pub data Report { text: Text, is_all_right: Bool }

// Gives a finished run its text and its verdict.
pub fn conclude(car: Vehicle) -> Report {
  // All is only right if each module's own record, on or off, has its right values and no others.
  claim if succeeds {
    not result.is_all_right or every name, _ in car.boards {
      any Board.held(fitted, owner) returned record {
        identical(fitted, car.boards[name])
          and owner == name
          and record?.fields == car.right_values.get(name)
      }
    }
  }

  // Nor is all right if a change that gives a version was skipped, for any reason.
  claim if succeeds and result.is_all_right {
    every note in car.history { note.outcome is not :refused(:set(_, some(_)), _) }
  }

  // Nothing else fails a run.
  claim if succeeds {
    result.is_all_right
      or (any note in car.history { note.outcome is :refused(:set(_, some(_)), _) })
      or any Board.held(_, owner) returned record { record?.fields != car.right_values.get(owner) }
  }

  // A module that's off has its flash read for this, so that's done just once.
  var own_records = OwnRecords()
  for name, fitted in car.boards {
    invariant every done, _ in car.boards { _rest.has(done) or own_records.has(done) }
    invariant every done, kept in own_records {
      car.boards.has(done)
        and any Board.held(read_from, owner) returned record {
          identical(read_from, car.boards[done]) and owner == done and identical(record, kept)
        }
    }

    own_records[name] = fitted.held(name)
  }

  Report { text: describe(car, own_records), is_all_right: verdict.is_all_right(car, own_records) }
}

fn describe(car: Vehicle, own_records: OwnRecords) -> Text {
  var text = ""
  for note in car.history {
    text.add("{"{note.time}".pad_start(7)} ms  {note.name} {describe_outcome(note)}\n")
  }

  var rows = List<List<Text>>()
  for name, fitted in car.boards {
    power = if fitted.is_on() { "on" } else { "off" }
    rows.push([name, power] + describe_state(fitted, own_records[name], car.right_values[name]))
  }

  if not text.is_empty() { text.add("\n") }
  text.add("At the end:\n{unicode.format_table(rows, [])}\n")

  for note in car.history {
    if note.skipped_version() is some(version) {
      text.add("Skipped: {note.name} as {version}, at {note.time} ms\n")
    }
  }

  traffic = car.network.traffic
  text.add("Messages: {traffic.sent} sent, {traffic.lost} lost, {traffic.duplicated} duplicated\n")
  text
}

fn describe_outcome(note: Note) -> Text {
  match note.outcome {
    :changed(version) => "changed to version {version}"
    :powered_off => "was powered off"
    :lost_power(:before_write) => "lost power just before storing an update"
    :lost_power(:after_write) => "lost power just after storing an update"
    :cut_called_off => "kept its power, since it had no update to store"
    :powered_on => "was powered on"
    :replaced => "was replaced with a blank module"
    :damaged(owner, version) => "was given a damaged copy of {owner} ({version})"
    :repaired(owner, version) => "repaired its copy of {owner} ({version})"
    :rebuilt(outcome, issued_as) =>
      describe_vote("rebuilt its configuration, as version {issued_as}", outcome)
    :provisional(outcome, waiting_for) => describe_vote(
      "is running on a provisional configuration, while {describe_wait(waiting_for)}",
      outcome,
    )
    :refused(action, refusal) => "wasn't {past_participle(action)}, since {reason(refusal)}"
  }
}

table past_participle(action: Action) -> Str {
  :set(_, _)                  => "changed"
  :power_off or :cut_power(_) => "powered off"
  :power_on                   => "powered on"
  :replace                    => "replaced"
  :damage(_, _)               => "given a damaged copy"
}

table reason(refusal: Refusal) -> Text {
  :is_off                   => "it's off"
  :is_on                    => "it's on"
  :is_provisional           => "its configuration is provisional"
  :has_no_copy              => "it has no copy yet"
  :by_node(:is_blank)       => "it's blank"
  :by_node(:is_at(version)) => "it's already at version {version}"
}

fn describe_wait(silent: Set<Text>) -> Text { "waiting for {silent.keys().join(", ")}" }

fn describe_vote(headline: Str, outcome: VoteOutcome) -> Text {
  vote = outcome.vote
  var lines: List<Text> = [headline]
  if vote.sources.is_empty() {
    lines.push("drew on: nothing, since no neighbour had a copy")
  } else {
    lines.push("drew on: {list_copies(vote.sources)}")
  }

  if not vote.outdated.is_empty() { lines.push("too old: {list_copies(vote.outdated)}") }

  for field, value in vote.fields {
    votes = vote.sources.count(backup => backup.record.fields.get(field) == value)
    lines.push("decided: {field}={value} ({votes} of {vote.sources.size})")
  }

  for field in vote.undecided {
    votes = vote.sources.map(
      backup => "{backup.holder} has {backup.record.fields.get(field) else "no value"}"
    )
    lines.push(
      if votes.is_empty() {
        "undecided: {field}"
      } else {
        "undecided: {field} ({votes.join(", ")})"
      }
    )
  }

  for found in outcome.revised {
    earlier = if found.was is some(value) { "was {value}" } else { "had no value" }
    lines.push("revised: {found.field} ({earlier})")
  }

  for found in outcome.wrong {
    lines.push("wrong: {found.field}={found.value} (should be {found.right_value})")
  }

  lines.join("\n" + " ".repeat(14))
}

fn list_copies(backups: [Backup]) -> Text {
  backups.map(backup => "{backup.holder} ({backup.record.version})").join(", ")
}

// Returns the cells for a module's version and its fields.
fn describe_state(fitted: Board, record: Record?, right: Map<Text, Text>) -> List<Text> {
  if record is some(own) {
    return ["{own.version}", describe_values(fitted, own.fields, right)]
  }

  node = fitted.node() else return ["blank"]
  waiting = describe_wait(node.silent_neighbours())
  values = fitted.provisional() else return ["blank", waiting]
  ["provisional", "{describe_values(fitted, values, right)} ({waiting})"]
}

fn describe_values(fitted: Board, values: Map<Text, Text>, right: Map<Text, Text>) -> Text {
  var words = values.map((field, value) => "{field}={value}")
  undecided = fitted.part.field_names.filter(field => not values.has(field))
  if not undecided.is_empty() { words.push("(undecided: {undecided.join(", ")})") }
  wrong = find_wrong(values, right).map(found => found.field)
  if not wrong.is_empty() { words.push("(wrong: {wrong.join(", ")})") }
  words.join(" ")
}
