// Checks a rebuild from generated copies against a plain count of the votes.
import server/scenarios
import ../main { run_tool, with_tool }

type Value = red | green | blue

const field_names: List<Text> = ["variant", "trim", "roof"]
const values_after_change: List<Value> = [:red, :green, :blue]

// What one neighbour's copy of the engine holds. An outdated one has missed the engine's change.
data Voter { values: [Value; 3], is_outdated: Bool }

type Voters = List<Voter> where 1 <= it.size <= 6

// The engine is replaced at 40 ms, when neighbour n0 has the first of these copies, and so on.
fn scenario_for(voters: Voters) -> Text {
  var text = "module engine variant=red trim=red roof=blue\nat 20 set engine trim=green\n"
  for number, voter in voters {
    text.add("module n{number} x=1\nlink engine n{number}\n")
    values = List.filled_by(3, at => "{field_names[at]}={voter.values[at].name}").join(" ")
    text.add("at {if voter.is_outdated { 10 } else { 30 }} damage n{number} engine {values}\n")
    text.add("at {if voter.is_outdated { 15 } else { 35 }} off n{number}\nat 50 on n{number}\n")
  }

  text + "at 40 replace engine\n"
}

test "the report, the log and the exit code agree with a plain count" (voters: Voters)
    with scenarios {
  is_all_outdated = voters.all(voter => voter.is_outdated)
  numbers = List.filled_by(voters.size, number => number)
  newest = numbers.filter(number => is_all_outdated or not voters[number].is_outdated)
  older = numbers.filter(number => not newest.has(number))
  version = if is_all_outdated { "1.1" } else { "1.2" }

  var lines: List<Text> = ["drew on: {newest.map(n => "n{n} ({version})").join(", ")}"]
  if not older.is_empty() {
    lines.push("too old: {older.map(n => "n{n} (1.1)").join(", ")}")
  }

  sources = newest.map(n => "n{n}@{version}").join(" ")
  var log = "info: rebuilt module=\"engine\" at_ms=50 sources=\"{sources}\"\n"
  var undecided = List<Text>(), wrong = List<Text>(), wrong_log = ""
  for at, field in field_names {
    votes = newest.map(n => voters[n].values[at])
    if Value.all.first_where(value => votes.count(vote => vote == value) > votes.size / 2)
        is some(winner) {
      count = votes.count(vote => vote == winner)
      lines.push("decided: {field}={winner.name} ({count} of {votes.size})")
      if winner != values_after_change[at] {
        wrong.push("wrong: {field}={winner.name} (should be {values_after_change[at].name})")
        wrong_log.add("warn: wrong module=\"engine\" at_ms=50 field=\"{field}\"\n")
      }
    } else {
      held = newest.map(n => "n{n} has {voters[n].values[at].name}").join(", ")
      undecided.push("undecided: {field} ({held})")
      log.add("warn: undecided module=\"engine\" at_ms=50 field=\"{field}\"\n")
    }
  }

  with_tool(() => {
    result = run_tool(scenario_for(voters))
    details = (lines + undecided + wrong).map(line => "{" ".repeat(14)}{line}\n").join("")
    expect result.stdout.contains("engine rebuilt its configuration, as version 2.1\n{details}\n")
    expect result.stderr == log + wrong_log
    expect result.exit_code == if undecided.is_empty() and wrong.is_empty() { 0 } else { 1 }
  })
}
