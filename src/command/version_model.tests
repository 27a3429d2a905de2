// Checks the versions in a report against a plain model.
import ../records { Version }
import ../samples { version }
import ../scenario { Scenario }

// A plain model of the versions, which follows a report from its top. No two events may share a
// time.
pub fn expect_true_versions(plan: Scenario, report: Str) {
  var latest = Map.of(plan.modules.keys(), name => (name, version(1, 1)))
  for line in report.lines() {
    (time, some(rest)) = line.trim().cut_text(" ms  ") else continue
    (name, some(note)) = rest.cut(' ') else panic("a note has a name")
    action = plan.events.first_where(event => "{event.time}" == time)?.action
    given: Version? = if action is some(:set(_, wanted)) { wanted } else { none }
    earlier = copy latest[name]
    if note.starts_with("changed") {
      latest[name] = given else version(earlier.generation, earlier.revision + 1)
      expect note == "changed to version {latest[name]}" and latest[name] > earlier
    } else if note.contains("already") {
      expect note == "wasn't changed, since it's already at version {earlier}"
      expect given is some(wanted) and wanted <= earlier
    } else if note.starts_with("was replaced") {
      latest[name] = version(earlier.generation + 1, 1)
    } else if note.starts_with("rebuilt") {
      expect note == "rebuilt its configuration, as version {earlier}"
    }
  }
}
