// Runs the real main on a simulated machine, and tests its options and its bad input. The other
// tests of the whole command are in command/, with a file for each subject.
import server/scenarios { CommandResult, run_command }
import ./command/vehicles { a_b_and_c, three_modules }

pub const perfect_network = "--loss 0 --duplicates 0 --delay 0"
pub const defaults = ""

pub fn with_tool(scene: fn()) { scenarios.run(main, autostart: false, scene) }

// Runs the command on a scenario. It has to be called inside `with_tool`.
pub fn run_tool(input: Str, options: Str = perfect_network) -> CommandResult {
  run_command("- {options}", input: input)
}

test "a seed decides the run" with scenarios {
  with_tool(() => {
    first = run_tool(three_modules + "at 10 replace engine", "--seed 7")
    expect run_tool(three_modules + "at 10 replace engine", "--seed 7") == first
    expect run_tool(three_modules + "at 10 replace engine", "--seed 8") != first

    incidents = run_tool(three_modules, "--random 20")
    expect incidents.stdout.contains("rebuilt its configuration")
    expect run_tool(three_modules, "--random 20") == incidents
  })
}

test "a seed gives the same random incidents, times and messages as it always has" with scenarios {
  with_tool(() => {
    result = run_tool(a_b_and_c + "link b c\n", "--random 10 --loss 30 --seed 7")
    expect result.exit_code == 0
    expect result.stdout == """
          218 ms  b was replaced with a blank module
          267 ms  b rebuilt its configuration, as version 2.1
                    drew on: a (1.1), c (1.1)
                    decided: y=0 (2 of 2)
          393 ms  b was replaced with a blank module
          424 ms  b rebuilt its configuration, as version 3.1
                    drew on: a (2.1), c (2.1)
                    decided: y=0 (2 of 2)
          517 ms  c was replaced with a blank module
          567 ms  c rebuilt its configuration, as version 2.1
                    drew on: a (1.1), b (1.1)
                    decided: y=0 (2 of 2)
          815 ms  a lost power just before storing an update
          911 ms  a was powered on
         1081 ms  b was powered off
         1155 ms  b wasn't given a damaged copy, since it's off
         1165 ms  b was powered on
         1333 ms  c was replaced with a blank module
         1372 ms  c rebuilt its configuration, as version 3.1
                    drew on: a (2.1), b (2.1)
                    decided: y=0 (2 of 2)
         1498 ms  b changed to version 3.2
         1498 ms  b changed to version 3.3
         1498 ms  b lost power just after storing an update
         1509 ms  b was powered on
         1671 ms  a was given a damaged copy of c (3.1)

      At the end:
      a  on  1.1  x=0
      b  on  3.3  y=value9
      c  on  3.1  y=0

      Messages: 153 sent, 48 lost, 9 duplicated

      """
  })
}

test "bad input exits with 2" with scenarios {
  with_tool(() => {
    expect run_tool(three_modules + "at 1 off radio") == CommandResult {
      exit_code: 2,
      stderr: "peer-backup: line 5: no module radio has been declared\n",
    }

    expect run_command("-", input: [0xff])
      == CommandResult { exit_code: 2, stderr: "peer-backup: the scenario isn't UTF-8\n" }
    expect run_command("x")
      == CommandResult { exit_code: 2, stderr: "peer-backup: \"x\": no such file or folder\n" }
    expect run_tool(three_modules, "--loss 100").exit_code == 2
  })
}

test "a module with no link is bad input" with scenarios {
  with_tool(() => {
    expect run_tool(a_b_and_c + "module d z=0\n", defaults) == CommandResult {
      exit_code: 2,
      stderr: "peer-backup: d isn't linked to any module that could back it up\n",
    }
  })
}

test "a patience that isn't from 0 to 4294967295 is a bad option" with scenarios {
  value = each("-1", "4294967296", "1.5", "1s", "soon", "")
  with_tool(() => {
    result = run_tool(three_modules, "--patience={value}")
    expect result.exit_code == 2 and result.stdout == "" and result.stderr.contains("--patience")
  })
}
