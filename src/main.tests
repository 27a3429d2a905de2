// Runs the real main on a simulated machine, and tests its options and its bad input. The other
// tests of the whole command are in command/, with a file for each subject.
import random
import server/scenarios { CommandResult, run_command }
import ./samples { draw_version }
import ./command/vehicles { a_b_and_c, four_modules, three_modules, workshop }
import ./command/verdict_model { expect_true_verdicts }
import ./command/version_model { expect_true_versions }

pub const perfect_network = "--loss 0 --duplicates 0 --delay 0"
pub const defaults = ""

pub fn with_tool(scene: fn()) { scenarios.run(main, autostart: false, scene) }

// Runs the command on a scenario. It has to be called inside `with_tool`.
pub fn run_tool(input: Str, options: Str = perfect_network) -> CommandResult {
  run_command("- {options}", input: input)
}

// With so few values, a change or damage often happens to put a wrong one right.
pub fn draw_events(count: Int, edit rng: random.Rng) -> Text {
  var text = "", time = 0
  for _ in 0..count {
    time += rng.between(1, 40)
    name = ["a", "a", "b", "d"][rng.below(4)]
    neighbour = if name == "a" { ["b", "c", "d"][rng.below(3)] } else { "a" }
    values = ["x={rng.below(3)}", "y={rng.below(3)} z={rng.below(3)}"][rng.below(2)]
    action = match rng.below(12) {
      0..=2 => "set {name} {values}"
      3..=4 => "damage {neighbour} {name} {values}"
      5..=6 => "replace {name}"
      7 => "off {name} {["", "before-write", "after-write"][rng.below(3)]}"
      8 => "off {name} after-write"
      else => "on {name}"
    }

    text.add("at {time} {action}\n")
  }

  text
}

test "a seed decides the run" with scenarios {
  with_tool(() => {
    first = run_tool(three_modules + "at 10 replace engine", "--seed 7")
    expect run_tool(three_modules + "at 10 replace engine", "--seed 7") == first
    expect run_tool(three_modules + "at 10 replace engine", "--seed 8") != first

    incidents = run_tool(three_modules, "--random 20")
    expect incidents.stdout.contains("rebuilt its configuration")
    expect run_tool(three_modules, "--random 20") == incidents
  })
}

test "bad input exits with 2" with scenarios {
  with_tool(() => {
    expect run_tool(three_modules + "at 1 off radio") == CommandResult {
      exit_code: 2,
      stderr: "peer-backup: line 5: no module radio has been declared\n",
    }

    expect run_command("-", input: [0xff])
      == CommandResult { exit_code: 2, stderr: "peer-backup: the scenario isn't UTF-8\n" }
    expect run_command("x")
      == CommandResult { exit_code: 2, stderr: "peer-backup: \"x\": no such file or folder\n" }
    expect run_tool(three_modules, "--loss 100").exit_code == 2
  })
}

test "a patience that isn't from 0 to 4294967295 is a bad option" with scenarios {
  value = each("-1", "4294967296", "1.5", "1s", "soon", "")
  with_tool(() => {
    result = run_tool(three_modules, "--patience={value}")
    expect result.exit_code == 2 and result.stdout == "" and result.stderr.contains("--patience")
  })
}

test "a change has the version that its line gives, in the report and in the neighbours' copies"
    with scenarios {
  input = workshop + """
    at 100  off dash
    at 200  set engine as 1.7 calibration=C120
    at 1000 replace engine
    at 1500 on dash
    """

  with_tool(() => {
    result = run_tool(input, defaults)
    expect result.exit_code == 0
    expect result.stdout == """
          100 ms  dash was powered off
          200 ms  engine changed to version 1.7
         1000 ms  engine was replaced with a blank module
         1500 ms  dash was powered on
         1533 ms  engine rebuilt its configuration, as version 2.1
                    drew on: gearbox (1.7), brakes (1.7), body (1.7)
                    too old: dash (1.1)
                    decided: variant=EU6-20T (3 of 3)
                    decided: calibration=C120 (3 of 3)
                    decided: start_stop=on (3 of 3)

      At the end:
      engine   on  2.1  variant=EU6-20T calibration=C120 start_stop=on
      gearbox  on  1.1  variant=DCT7 calibration=G21
      brakes   on  1.1  variant=ESC9 hill_hold=on
      body     on  1.1  variant=estate tow_hitch=off
      dash     on  1.1  units=km language=de

      Messages: 108 sent, 10 lost, 10 duplicated

      """
  })
}

test "a plain change goes on from a given version" with scenarios {
  input = """
    module a x=1 y=1
    module b k=1
    module c k=1
    link a b c
    at 100 set a as 1.9 x=2
    at 200 off c
    at 300 set a y=3
    at 400 replace a
    at 500 on c
    """

  with_tool(() => {
    result = run_tool(input)
    expect result.exit_code == 0
    expect result.stdout == """
          100 ms  a changed to version 1.9
          200 ms  c was powered off
          300 ms  a changed to version 1.10
          400 ms  a was replaced with a blank module
          500 ms  c was powered on
          500 ms  a rebuilt its configuration, as version 2.1
                    drew on: b (1.10)
                    too old: c (1.9)
                    decided: x=2 (1 of 1)
                    decided: y=3 (1 of 1)

      At the end:
      a  on  2.1  x=2 y=3
      b  on  1.1  k=1
      c  on  1.1  k=1

      Messages: 25 sent, 0 lost, 0 duplicated

      """
  })
}

test "a replacement can be given any later revision, up to the largest" with scenarios {
  input = """
    module a x=1 y=1
    module b k=1
    module c k=1
    link a b c
    at 100 replace a
    at 200 set a as 2.40 x=2
    at 300 replace a
    at 400 set a as 3.4294967295 y=5
    """

  with_tool(() => {
    result = run_tool(input)
    expect result.exit_code == 0
    expect result.stdout == """
          100 ms  a was replaced with a blank module
          100 ms  a rebuilt its configuration, as version 2.1
                    drew on: b (1.1), c (1.1)
                    decided: x=1 (2 of 2)
                    decided: y=1 (2 of 2)
          200 ms  a changed to version 2.40
          300 ms  a was replaced with a blank module
          300 ms  a rebuilt its configuration, as version 3.1
                    drew on: b (2.40), c (2.40)
                    decided: x=2 (2 of 2)
                    decided: y=1 (2 of 2)
          400 ms  a changed to version 3.4294967295

      At the end:
      a  on  3.4294967295  x=2 y=5
      b  on  1.1           k=1
      c  on  1.1           k=1

      Messages: 36 sent, 0 lost, 0 duplicated

      """
  })
}

test "a given version is taken just if the change is stored before the power fails" with scenarios {
  input = """
    module a x=1 y=1
    module b k=1
    module c k=1
    link a b c
    at 100 off a before-write
    at 200 set a as 1.20 x=2
    at 300 on a
    at 400 set a y=2
    at 500 off a after-write
    at 600 set a as 1.30 y=3
    at 700 on a
    at 800 set a y=4
    """

  with_tool(() => {
    result = run_tool(input)
    expect result.exit_code == 0
    expect result.stdout == """
          200 ms  a lost power just before storing an update
          300 ms  a was powered on
          400 ms  a changed to version 1.2
          600 ms  a changed to version 1.30
          600 ms  a lost power just after storing an update
          700 ms  a was powered on
          800 ms  a changed to version 1.31

      At the end:
      a  on  1.31  x=1 y=4
      b  on  1.1   k=1
      c  on  1.1   k=1

      Messages: 24 sent, 0 lost, 0 duplicated

      """
  })
}

test "a change with a version is skipped if the module is off, blank or provisional"
    with scenarios {
  input = """
    module a x=1 y=1
    module b k=1
    module c k=1
    link a b c
    at 100 off c
    at 110 set c as 1.5 k=2
    at 200 replace a
    at 250 set a as 2.5 x=2
    at 400 set a as 2.6 x=3
    at 500 on c
    at 600 set a as 2.7 y=4
    """

  with_tool(() => {
    result = run_tool(input, "{perfect_network} --patience 100")
    expect result.exit_code == 1
    expect result.stdout == """
          100 ms  c was powered off
          110 ms  c wasn't changed, since it's off
          200 ms  a was replaced with a blank module
          250 ms  a wasn't changed, since it's blank
          300 ms  a is running on a provisional configuration, while waiting for c
                    drew on: b (1.1)
                    decided: x=1 (1 of 1)
                    decided: y=1 (1 of 1)
          400 ms  a wasn't changed, since its configuration is provisional
          500 ms  c was powered on
          500 ms  a rebuilt its configuration, as version 2.1
                    drew on: b (1.1), c (1.1)
                    decided: x=1 (2 of 2)
                    decided: y=1 (2 of 2)
          600 ms  a changed to version 2.7

      At the end:
      a  on  2.7  x=1 y=4
      b  on  1.1  k=1
      c  on  1.1  k=1

      Skipped: c as 1.5, at 110 ms
      Skipped: a as 2.5, at 250 ms
      Skipped: a as 2.6, at 400 ms
      Messages: 23 sent, 0 lost, 0 duplicated

      """
  })
}

test "a field may be called as" with scenarios {
  input = """
    module a as=off x=1
    module b k=1
    link a b
    at 100 set a as=on
    at 200 set a as 1.12 as=auto x=2
    """

  with_tool(() => {
    result = run_tool(input)
    expect result.exit_code == 0
    expect result.stdout == """
          100 ms  a changed to version 1.2
          200 ms  a changed to version 1.12

      At the end:
      a  on  1.12  as=auto x=2
      b  on  1.1   k=1

      Messages: 8 sent, 0 lost, 0 duplicated

      """
  })
}

test "a bad version, or one with no value after it, exits with 2" with scenarios {
  modules = "module a x=1 y=1\nmodule b k=1\nmodule c k=1\nlink a b c\n"
  with_tool(() => {
    expect run_tool(modules + "at 100 set a as 1.0 x=2\n", defaults) == CommandResult {
      exit_code: 2,
      stderr: "peer-backup: line 5: the version has to be two numbers from 1 to 4294967295, as in 1.7\n",
    }

    expect run_tool(modules + "at 100 set a as 1.7\n", defaults) == CommandResult {
      exit_code: 2,
      stderr: "peer-backup: line 5: expected set NAME as VERSION FIELD=VALUE...\n",
    }
  })
}

test "a change to a version that's been reached is skipped, and leaves a cut for the next"
    with scenarios {
  with_tool(() => {
    result = run_tool(
      three_modules + """
        at 10 set engine as 2.7 trim=2
        at 20 off engine after-write
        at 30 set engine as {each("2.7", "2.6", "1.9")} variant=US
        at 40 set engine trim=3
        at 50 set engine as 1.1 variant=US
        """
    )
    expect result.exit_code == 1
    expect result.stdout.lines().first_items(8).map(line => line.trim()) == [
      "10 ms  engine changed to version 2.7",
      "30 ms  engine wasn't changed, since it's already at version 2.7",
      "40 ms  engine changed to version 2.8",
      "40 ms  engine lost power just after storing an update",
      "50 ms  engine wasn't changed, since it's off",
      "",
      "At the end:",
      "engine  off  2.8  variant=EU trim=3",
    ]
  })
}

test "a rebuild is above a version of a later generation, and so replaces its copies"
    with scenarios {
  generation = each(2, 3, 4294967295)
  with_tool(() => {
    result = run_tool(
      three_modules + """
        at 10 set engine as {generation}.1 trim=2
        at 20 {each("off", "on")} engine
        at 30 replace engine
        at 40 set engine trim=3
        at 50 replace engine
        """
    )
    expect result.exit_code == 0
    expect result.stdout.contains("rebuilt its configuration, as version {generation + 1}.1\n")
    expect result.stdout.contains("drew on: body ({generation + 1}.2), dash ({generation + 1}.2)\n")
    expect result.stdout.contains("engine  on  {generation + 2}.1  variant=EU trim=3\n")
  })
}

test "a plain change goes on from the largest version that a line can give" with scenarios {
  with_tool(() => {
    result =
      run_tool(three_modules + "at 10 set engine as 1.4294967295 trim=2\nat 20 set engine trim=3")
    expect result.stdout.contains("20 ms  engine changed to version 1.4294967296\n")
  })
}

test "versions and right values are as in the plain models, whatever versions the changes give"
    with scenarios {
  set_time_limit(120s)
  seed = each(0..60)
  var rng = random.new(seed), input = copy four_modules
  for line in draw_events(10 + seed / 2, edit rng).lines() {
    var words = line.words().map(word => copy word)
    if words[2] == "set" and rng.chance(0.75) { words.insert(4, "as {draw_version(edit rng)}") }
    input.add("{words.join(" ")}\n")
  }

  options = if seed % 2 == 0 { perfect_network } else { "--loss 30 --seed {seed}" }
  with_tool(() => {
    result = run_tool(input, options)
    expect_true_versions(scenario.parse(input), result.stdout)
    expect_true_verdicts(scenario.parse(input), result)
  })
}

test "a replay fails if the rebuild has taken a recorded change's version" with scenarios {
  events = """
    at 100 replace a
    at 1000 set a as 2.1 x=C120
    """

  with_tool(() => {
    result = run_tool(a_b_and_c + events, defaults)
    expect result.exit_code == 1
    expect result.stdout == """
          100 ms  a was replaced with a blank module
          154 ms  a rebuilt its configuration, as version 2.1
                    drew on: b (1.1), c (1.1)
                    decided: x=0 (2 of 2)
         1000 ms  a wasn't changed, since it's already at version 2.1

      At the end:
      a  on  2.1  x=0
      b  on  1.1  y=0
      c  on  1.1  y=0

      Skipped: a as 2.1, at 1000 ms
      Messages: 34 sent, 5 lost, 2 duplicated

      """
    expect result.stderr == """
      info: rebuilt module="a" at_ms=154 sources="b@1.1 c@1.1"
      warn: skipped module="a" at_ms=1000 version="2.1"

      """
  })
}

test "skipped versions are listed as they happened, even one that's stored later" with scenarios {
  events = """
    at 900 set b as 1.03 y=1
    at 100 set b as 1.7 y=1
    at 200 off a
    at 300 set a as 1.2 x=1
    at 400 on a
    at 500 set a as 1.2 x=1
    """

  with_tool(() => {
    result = run_tool(a_b_and_c + events)
    expect result.exit_code == 1
    expect result.stdout == """
          100 ms  b changed to version 1.7
          200 ms  a was powered off
          300 ms  a wasn't changed, since it's off
          400 ms  a was powered on
          500 ms  a changed to version 1.2
          900 ms  b wasn't changed, since it's already at version 1.7

      At the end:
      a  on  1.2  x=1
      b  on  1.7  y=1
      c  on  1.1  y=0

      Skipped: a as 1.2, at 300 ms
      Skipped: b as 1.3, at 900 ms
      Messages: 18 sent, 0 lost, 0 duplicated

      """
    expect result.stderr == """
      warn: skipped module="a" at_ms=300 version="1.2"
      warn: skipped module="b" at_ms=900 version="1.3"

      """
  })
}

test "a skipped plain change, and one that's cut before the write, don't fail the run"
    with scenarios {
  events = """
    at 100 off a before-write
    at 200 set a as 1.5 x=1
    at 300 set a x=2
    at 400 on a
    """

  with_tool(() => {
    result = run_tool(a_b_and_c + events)
    expect result.exit_code == 0
    expect result.stdout == """
          200 ms  a lost power just before storing an update
          300 ms  a wasn't changed, since it's off
          400 ms  a was powered on

      At the end:
      a  on  1.1  x=0
      b  on  1.1  y=0
      c  on  1.1  y=0

      Messages: 12 sent, 0 lost, 0 duplicated

      """
    expect result.stderr == ""
  })
}
