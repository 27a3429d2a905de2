// These tests run the real main on a simulated machine.
import server/scenarios { CommandResult, run_command }

const three_modules = """
  module engine variant=EU trim=1
  module body doors=2
  module dash units=km
  link engine body dash

  """

const perfect_network = "--loss 0 --duplicates 0 --delay 0"

fn with_tool(scene: fn()) { scenarios.run(main, autostart: false, scene) }

fn run_events(events: Str, options: Str = perfect_network) -> CommandResult {
  run_command("- {options}", input: three_modules + events)
}

test "a rebuild is reported and logged with the copies that it drew on" with scenarios {
  with_tool(() => {
    result =
      run_events("at 10 off dash\nat 20 set engine trim=2\nat 30 replace engine\nat 40 on dash")
    expect result.exit_code == 0
    expect result.stderr == "info: rebuilt module=\"engine\" at_ms=40 sources=\"body@1.2\"\n"
    expect result.stdout == """
           10 ms  dash was powered off
           20 ms  engine changed to version 1.2
           30 ms  engine was replaced with a blank module
           40 ms  dash was powered on
           40 ms  engine rebuilt its configuration, as version 2.1
                    drew on: body (1.2)
                    too old: dash (1.1)
                    decided: variant=EU (1 of 1)
                    decided: trim=2 (1 of 1)

      At the end:
      engine  on  2.1  variant=EU trim=2
      body    on  1.1  doors=2
      dash    on  1.1  units=km

      Messages: 21 sent, 0 lost, 0 duplicated

      """
  })
}

test "an undecided field is reported with each copy's value" with scenarios {
  with_tool(() => {
    result = run_events("at 10 damage body engine trim=9\nat 20 replace engine")
    expect result.exit_code == 1
    expect result.stdout.contains("10 ms  body was given a damaged copy of engine (1.1)\n")
    expect result.stdout.contains("  undecided: trim (body has 9, dash has 1)\n")
    expect result.stdout.contains("engine  on  2.1  variant=EU (undecided: trim)\n")
    expect result.stderr.ends_with("warn: undecided module=\"engine\" at_ms=20 field=\"trim\"\n")
  })
}

type Value = red | green | blue

const field_names: List<Text> = ["variant", "trim", "roof"]

// What one neighbour's copy of the engine holds. An outdated one has missed the engine's change.
data Voter { values: [Value; 3], is_outdated: Bool }

type Voters = List<Voter> where 1 <= it.size <= 6

// The engine is replaced at 40 ms, when neighbour n0 has the first of these copies, and so on.
fn scenario_for(voters: Voters) -> Text {
  var text = "module engine variant=EU trim=1 roof=fixed\nat 20 set engine trim=2\n"
  for number, voter in voters {
    text.add("module n{number} x=1\nlink engine n{number}\n")
    values = List.filled_by(3, at => "{field_names[at]}={voter.values[at].name}").join(" ")
    text.add("at {if voter.is_outdated { 10 } else { 30 }} damage n{number} engine {values}\n")
    text.add("at {if voter.is_outdated { 15 } else { 35 }} off n{number}\nat 50 on n{number}\n")
  }

  text + "at 40 replace engine\n"
}

test "the report, the log and the exit code agree with a plain count" (voters: Voters)
    with scenarios {
  is_all_outdated = voters.all(voter => voter.is_outdated)
  numbers = List.filled_by(voters.size, number => number)
  newest = numbers.filter(number => is_all_outdated or not voters[number].is_outdated)
  older = numbers.filter(number => not newest.has(number))
  version = if is_all_outdated { "1.1" } else { "1.2" }

  var lines: List<Text> = ["drew on: {newest.map(n => "n{n} ({version})").join(", ")}"]
  if not older.is_empty() {
    lines.push("too old: {older.map(n => "n{n} (1.1)").join(", ")}")
  }

  sources = newest.map(n => "n{n}@{version}").join(" ")
  var log = "info: rebuilt module=\"engine\" at_ms=50 sources=\"{sources}\"\n"
  var undecided = List<Text>()
  for at, field in field_names {
    votes = newest.map(n => voters[n].values[at])
    if Value.all.first_where(value => votes.count(vote => vote == value) > votes.size / 2)
        is some(winner) {
      count = votes.count(vote => vote == winner)
      lines.push("decided: {field}={winner.name} ({count} of {votes.size})")
    } else {
      held = newest.map(n => "n{n} has {voters[n].values[at].name}").join(", ")
      undecided.push("undecided: {field} ({held})")
      log.add("warn: undecided module=\"engine\" at_ms=50 field=\"{field}\"\n")
    }
  }

  with_tool(() => {
    result = run_command("- {perfect_network}", input: scenario_for(voters))
    details = (lines + undecided).map(line => "{" ".repeat(14)}{line}\n").join("")
    expect result.stdout.contains("engine rebuilt its configuration, as version 2.1\n{details}\n")
    expect result.stderr == log
    expect result.exit_code == if undecided.is_empty() { 0 } else { 1 }
  })
}

// The logging library cuts a value short at 1,000 bytes, unless it's told otherwise.
test "the log names every source of a gateway that has many neighbours" with scenarios {
  units = List.filled_by(60, number => "control_unit_{number}")
  links = units.map(unit => "module {unit} x=1\nlink gateway {unit}\n").join("")
  sources = units.map(unit => "{unit}@1.1").join(" ")
  with_tool(() => {
    result =
      run_command("- {perfect_network}", input: "module gateway x=1\n{links}at 10 replace gateway")
    expect result.stderr == "info: rebuilt module=\"gateway\" at_ms=10 sources=\"{sources}\"\n"
  })
}

test "the log gives a long name whole" with scenarios {
  name = "m".repeat(1500)
  field = "f".repeat(1500)
  with_tool(() => {
    result = run_events(
      "module {name} {field}=1\nlink {name} body\nat 10 replace {name}\nat 10 replace body"
    )
    expect result.stderr.contains("info: rebuilt module=\"{name}\" at_ms=10 sources=\"\"\n")
    expect result.stderr.contains("warn: undecided module=\"{name}\" at_ms=10 field=\"{field}\"\n")
  })
}

test "each rebuild is reported under the version that it's issued as" with scenarios {
  with_tool(() => {
    result = run_events("at 10 replace engine\nat 20 replace engine")
    expect result.stdout.contains("10 ms  engine rebuilt its configuration, as version 2.1\n")
    expect result.stdout.contains("20 ms  engine rebuilt its configuration, as version 3.1\n")
  })
}

test "an event that's skipped or called off is reported with the reason" with scenarios {
  with_tool(() => {
    result = run_events("""
      at 1 on body
      at 2 off body before-write
      at 3 on body
      at 4 off engine
      at 5 off engine after-write
      at 6 replace body
      at 7 damage body engine trim=9
      """)
    expect result.stdout.lines().first_items(6).map(line => line.trim()) == [
      "1 ms  body wasn't powered on, since it's on",
      "3 ms  body kept its power, since it had no update to store",
      "4 ms  engine was powered off",
      "5 ms  engine wasn't powered off, since it's off",
      "6 ms  body was replaced with a blank module",
      "7 ms  body wasn't given a damaged copy, since it has no copy yet",
    ]
  })
}

test "a module whose copies are all gone has every field undecided" with scenarios {
  with_tool(() => {
    result = run_events("at 10 replace engine\nat 10 replace body")
    expect result.exit_code == 1
    expect result.stdout.contains("drew on: nothing, since no neighbour had a copy\n")
    expect result.stdout.contains("  undecided: doors\n")
    expect result.stdout.contains("body    on  2.1  (undecided: doors)\n")
    expect result.stderr.contains("warn: undecided module=\"body\" at_ms=10 field=\"doors\"\n")
  })
}

test "a module that's still blank says whom it's waiting for" with scenarios {
  with_tool(() => {
    result = run_events("at 10 off dash\nat 20 replace engine\nat 30 set engine trim=2")
    expect result.exit_code == 1
    expect result.stdout.contains("30 ms  engine wasn't changed, since it's blank\n")
    expect result.stdout.contains("engine  on   blank  waiting for dash\n")
    expect result.stdout.contains("dash    off  1.1    units=km\n")
  })
}

test "a seed decides the run" with scenarios {
  with_tool(() => {
    first = run_events("at 10 replace engine", "--seed 7")
    expect run_events("at 10 replace engine", "--seed 7") == first
    expect run_events("at 10 replace engine", "--seed 8") != first

    incidents = run_events("", "--random 20")
    expect incidents.stdout.contains("rebuilt its configuration")
    expect run_events("", "--random 20") == incidents
  })
}

test "bad input exits with 2" with scenarios {
  with_tool(() => {
    expect run_events("at 1 off radio") == CommandResult {
      exit_code: 2,
      stderr: "peer-backup: line 5: no module radio has been declared\n",
    }

    expect run_command("-", input: [0xff])
      == CommandResult { exit_code: 2, stderr: "peer-backup: the scenario isn't UTF-8\n" }
    expect run_command("x")
      == CommandResult { exit_code: 2, stderr: "peer-backup: \"x\": no such file or folder\n" }
    expect run_events("", "--loss 100").exit_code == 2
  })
}
