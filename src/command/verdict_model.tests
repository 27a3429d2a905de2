// Checks a run's wrong values, skipped versions and exit code against a plain model.
import server/scenarios { CommandResult }
import ../scenario { Event, Scenario }

// A plain model of the right values and the skipped versions, which follows a report from its top.
type Audit {
  right: Map<Text, Map<Text, Text>>,  // by module, and then by field
  changes_left: List<Event>,
  warnings: List<Text> = [],  // what the log should have said so far
  skipped: List<Text> = [],   // the lines that the report should have above its last
}

// Returns each word of the form FIELD=VALUE.
fn values_in(text: Str) -> Map<Text, Text> {
  var values = Map<Text, Text>()
  for word in text.words() {
    if word.cut('=') is (field, some(value)) { values[field] = value }
  }

  values
}

fn Audit.wrong_fields(self, name: Text, values: Map<Text, Text>) -> List<Text> {
  @right[name].keys().filter(field => values.has(field) and values[field] != @right[name][field])
}

// `lines` is what the report says of one event or rebuild.
fn Audit.check_note(edit self, lines: [Text]) {
  words = lines[0].words().list()
  [time, "ms", name, ..] = words else panic("a note has a time and a name")
  is_stored = lines[0].contains("changed to version")
  is_skipped = lines[0].contains("wasn't changed") or lines[0].contains("just before storing")
  next_change = @changes_left.find_where(event => "{event.time}" == time and event.name == name)
  if (is_stored or is_skipped) and next_change is some(at) {
    :set(values, given) = @changes_left.remove(at).action else panic("that's a change")
    if is_stored {
      for field, value in values { @right[name][field] = value }
    } else if given is some(wanted) and not lines[0].contains("just before storing") {
      @skipped.push("Skipped: {name} as {wanted}, at {time} ms")
      @warnings.push("warn: skipped module=\"{name}\" at_ms={time} version=\"{wanted}\"")
    }
  }

  decided = values_in(lines.filter(line => line.starts_with("decided:")).join(" "))
  var expected = lines.filter(line => not line.starts_with("wrong:"))
  for field in @wrong_fields(name, decided) {
    expected.push("wrong: {field}={decided[field]} (should be {@right[name][field]})")
    @warnings.push("warn: wrong module=\"{name}\" at_ms={time} field=\"{field}\"")
  }

  expect expected == lines
}

// Works out the right values and the skipped versions from the scenario and the changes that the
// report shows, and checks all that the report, the log and the exit code say about them.
pub fn expect_true_verdicts(plan: Scenario, result: CommandResult) {
  (history, some(rest)) = result.stdout.cut_text("At the end:\n") else panic("there's a report")
  var notes = List<List<Text>>()
  for line in history.lines() {
    if line.contains(" ms  ") { notes.push([]) }
    if not line.is_blank() { notes[notes.size - 1].push(line.trim()) }
  }

  var audit = Audit {
    right: Map.of_pairs(plan.modules.map((name, design) => (name, design.fields))),
    changes_left: plan.events.filter(event => event.action is :set(_, _)),
  }

  for lines in notes { audit.check_note(lines) }
  logged = result.stderr.lines()
    .filter(line => line.starts_with("warn: wrong") or line.starts_with("warn: skipped"))
  expect logged.join("\n") == audit.warnings.join("\n")

  ending = rest.lines()
  expect ending[plan.modules.size + 1..ending.size - 1].join("\n") == audit.skipped.join("\n")

  var is_all_right = audit.skipped.is_empty()
  for at, name in plan.modules.keys() {
    row = rest.lines()[at].cut_text(" (waiting for ").0
    wrong = audit.wrong_fields(name, values_in(row))
    expect row.cut_text(" (wrong: ").1
      == if wrong.is_empty() { none } else { "{wrong.join(", ")})" }
    if values_in(row) != audit.right[name] or row.contains("provisional") { is_all_right = false }
  }

  expect result.exit_code == if is_all_right { 0 } else { 1 }
}
