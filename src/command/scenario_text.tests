// How the command reads comments and line endings.
import server/scenarios { CommandResult, run_command, write_file }
import ../main { defaults, perfect_network, run_tool, with_tool }
import ./vehicles { a_b_and_c }

test "a # inside a value is kept, through a change and a rebuild" with scenarios {
  input = """
    # parts
    module a part=AB#12 x=2 # x=3
    module b y=1\t#y=2
    link a b #c
    at 100 set a x=#7
    at 200 replace a
    """

  with_tool(() => {
    result = run_tool(input)
    expect result.exit_code == 0
    expect result.stdout == """
          100 ms  a changed to version 1.2
          200 ms  a was replaced with a blank module
          200 ms  a rebuilt its configuration, as version 2.1
                    drew on: b (1.2)
                    decided: part=AB#12 (1 of 1)
                    decided: x=#7 (1 of 1)

      At the end:
      a  on  2.1  part=AB#12 x=#7
      b  on  1.1  y=1

      Messages: 11 sent, 0 lost, 0 duplicated

      """
  })
}

test "a # inside a name is part of that name" with scenarios {
  with_tool(() => {
    expect run_tool("module a x=1\nmodule b y=1\nlink a b\nat 100 off a#note\n", defaults)
      == CommandResult {
        exit_code: 2,
        stderr: "peer-backup: line 4: no module a#note has been declared\n",
      }
  })
}

test "an event can't hide behind a comment and a carriage return" with scenarios {
  with_tool(() => {
    expect run_tool(a_b_and_c + "# recalibrated\rat 100 set a x=1\n", defaults) == CommandResult {
      exit_code: 2,
      stderr: "peer-backup: line 5: there's a carriage return inside the line\n",
    }
  })
}

test "carriage returns at a line's end are accepted" with scenarios {
  input = "module a x=0\r\nmodule b y=0 # the spare\r\r\nlink a b\r\n# recalibrated\r\nat 100 set a x=1 # today\r"
  with_tool(() => {
    result = run_tool(input)
    expect result.exit_code == 0
    expect result.stdout == """
          100 ms  a changed to version 1.2

      At the end:
      a  on  1.2  x=1
      b  on  1.1  y=0

      Messages: 6 sent, 0 lost, 0 duplicated

      """
  })
}

test "only a line feed ends a comment" with scenarios {
  comment = "# A comment runs to the line feed."
    + each("\u{2028}at 50 off a\u{c}at 60 off b", "\u{85}at 50 off a\u{b}at 60 off b")
  events = """
    at 100 off b after-write
    at 200 damage b a x=bad
    at 300 on b
    at 400 replace a
    """

  with_tool(() => {
    write_file("car.txt", "{comment}\n{a_b_and_c}{events}\n")
    result = run_command("car.txt {perfect_network}")
    expect result.exit_code == 1
    expect result.stdout == """
          200 ms  b was given a damaged copy of a (1.1)
          200 ms  b lost power just after storing an update
          300 ms  b was powered on
          400 ms  a was replaced with a blank module
          400 ms  a rebuilt its configuration, as version 2.1
                    drew on: b (1.1), c (1.1)
                    undecided: x (b has bad, c has 0)

      At the end:
      a  on  2.1  (undecided: x)
      b  on  1.1  y=0
      c  on  1.1  y=0

      Messages: 20 sent, 0 lost, 0 duplicated

      """
    expect result.stderr == """
      info: rebuilt module="a" at_ms=400 sources="b@1.1 c@1.1"
      warn: undecided module="a" at_ms=400 field="x"

      """
  })
}
