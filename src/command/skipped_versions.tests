// When the command skips a change that gives its version, and how that fails the run.
import server/scenarios
import ../main { defaults, perfect_network, run_tool, with_tool }
import ./vehicles { a_b_and_c, three_modules }

test "a change with a version is skipped if the module is off, blank or provisional"
    with scenarios {
  input = """
    module a x=1 y=1
    module b k=1
    module c k=1
    link a b c
    at 100 off c
    at 110 set c as 1.5 k=2
    at 200 replace a
    at 250 set a as 2.5 x=2
    at 400 set a as 2.6 x=3
    at 500 on c
    at 600 set a as 2.7 y=4
    """

  with_tool(() => {
    result = run_tool(input, "{perfect_network} --patience 100")
    expect result.exit_code == 1
    expect result.stdout == """
          100 ms  c was powered off
          110 ms  c wasn't changed, since it's off
          200 ms  a was replaced with a blank module
          250 ms  a wasn't changed, since it's blank
          300 ms  a is running on a provisional configuration, while waiting for c
                    drew on: b (1.1)
                    decided: x=1 (1 of 1)
                    decided: y=1 (1 of 1)
          400 ms  a wasn't changed, since its configuration is provisional
          500 ms  c was powered on
          500 ms  a rebuilt its configuration, as version 2.1
                    drew on: b (1.1), c (1.1)
                    decided: x=1 (2 of 2)
                    decided: y=1 (2 of 2)
          600 ms  a changed to version 2.7

      At the end:
      a  on  2.7  x=1 y=4
      b  on  1.1  k=1
      c  on  1.1  k=1

      Skipped: c as 1.5, at 110 ms
      Skipped: a as 2.5, at 250 ms
      Skipped: a as 2.6, at 400 ms
      Messages: 23 sent, 0 lost, 0 duplicated

      """
  })
}

test "a change to a version that's been reached is skipped, and leaves a cut for the next"
    with scenarios {
  with_tool(() => {
    result = run_tool(
      three_modules + """
        at 10 set engine as 2.7 trim=2
        at 20 off engine after-write
        at 30 set engine as {each("2.7", "2.6", "1.9")} variant=US
        at 40 set engine trim=3
        at 50 set engine as 1.1 variant=US
        """
    )
    expect result.exit_code == 1
    expect result.stdout.lines().first_items(8).map(line => line.trim()) == [
      "10 ms  engine changed to version 2.7",
      "30 ms  engine wasn't changed, since it's already at version 2.7",
      "40 ms  engine changed to version 2.8",
      "40 ms  engine lost power just after storing an update",
      "50 ms  engine wasn't changed, since it's off",
      "",
      "At the end:",
      "engine  off  2.8  variant=EU trim=3",
    ]
  })
}

test "a replay fails if the rebuild has taken a recorded change's version" with scenarios {
  events = """
    at 100 replace a
    at 1000 set a as 2.1 x=C120
    """

  with_tool(() => {
    result = run_tool(a_b_and_c + events, defaults)
    expect result.exit_code == 1
    expect result.stdout == """
          100 ms  a was replaced with a blank module
          154 ms  a rebuilt its configuration, as version 2.1
                    drew on: b (1.1), c (1.1)
                    decided: x=0 (2 of 2)
         1000 ms  a wasn't changed, since it's already at version 2.1

      At the end:
      a  on  2.1  x=0
      b  on  1.1  y=0
      c  on  1.1  y=0

      Skipped: a as 2.1, at 1000 ms
      Messages: 34 sent, 5 lost, 2 duplicated

      """
    expect result.stderr == """
      info: rebuilt module="a" at_ms=154 sources="b@1.1 c@1.1"
      warn: skipped module="a" at_ms=1000 version="2.1"

      """
  })
}

test "skipped versions are listed as they happened, even one that's stored later" with scenarios {
  events = """
    at 900 set b as 1.03 y=1
    at 100 set b as 1.7 y=1
    at 200 off a
    at 300 set a as 1.2 x=1
    at 400 on a
    at 500 set a as 1.2 x=1
    """

  with_tool(() => {
    result = run_tool(a_b_and_c + events)
    expect result.exit_code == 1
    expect result.stdout == """
          100 ms  b changed to version 1.7
          200 ms  a was powered off
          300 ms  a wasn't changed, since it's off
          400 ms  a was powered on
          500 ms  a changed to version 1.2
          900 ms  b wasn't changed, since it's already at version 1.7

      At the end:
      a  on  1.2  x=1
      b  on  1.7  y=1
      c  on  1.1  y=0

      Skipped: a as 1.2, at 300 ms
      Skipped: b as 1.3, at 900 ms
      Messages: 18 sent, 0 lost, 0 duplicated

      """
    expect result.stderr == """
      warn: skipped module="a" at_ms=300 version="1.2"
      warn: skipped module="b" at_ms=900 version="1.3"

      """
  })
}

test "a skipped plain change, and one that's cut before the write, don't fail the run"
    with scenarios {
  events = """
    at 100 off a before-write
    at 200 set a as 1.5 x=1
    at 300 set a x=2
    at 400 on a
    """

  with_tool(() => {
    result = run_tool(a_b_and_c + events)
    expect result.exit_code == 0
    expect result.stdout == """
          200 ms  a lost power just before storing an update
          300 ms  a wasn't changed, since it's off
          400 ms  a was powered on

      At the end:
      a  on  1.1  x=0
      b  on  1.1  y=0
      c  on  1.1  y=0

      Messages: 12 sent, 0 lost, 0 duplicated

      """
    expect result.stderr == ""
  })
}
