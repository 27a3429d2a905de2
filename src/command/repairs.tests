// When the command says that a damaged copy was repaired.
import server/scenarios
import ../main { defaults, run_tool, with_tool }
import ./vehicles { a_b_and_c }

test "a repair is reported, so that a vote doesn't seem to have survived damage" with scenarios {
  events = """
    at 0 damage b a x=bad
    at 0 damage c a x=bad
    at 1000 replace a
    """

  with_tool(() => {
    result = run_tool(a_b_and_c + events, defaults)
    expect result.exit_code == 0
    expect result.stdout == """
            0 ms  b was given a damaged copy of a (1.1)
            0 ms  c was given a damaged copy of a (1.1)
           18 ms  c repaired its copy of a (1.1)
           19 ms  b repaired its copy of a (1.1)
         1000 ms  a was replaced with a blank module
         1050 ms  a rebuilt its configuration, as version 2.1
                    drew on: b (1.1), c (1.1)
                    decided: x=0 (2 of 2)

      At the end:
      a  on  2.1  x=0
      b  on  1.1  y=0
      c  on  1.1  y=0

      Messages: 34 sent, 5 lost, 2 duplicated

      """
    expect result.stderr == """
      info: rebuilt module="a" at_ms=1050 sources="b@1.1 c@1.1"

      """
  })
}

test "a repair is reported just if it's stored before the power fails" with scenarios {
  events = """
    at 100 damage b a x=bad
    at 100 damage c a x=bad
    at 200 off b after-write
    at 200 off c before-write
    at 300 off a
    at 400 on a
    at 500 on b
    at 600 on c
    at 700 replace a
    """

  with_tool(() => {
    result = run_tool(a_b_and_c + events)
    expect result.exit_code == 0
    expect result.stdout == """
          100 ms  b was given a damaged copy of a (1.1)
          100 ms  c was given a damaged copy of a (1.1)
          300 ms  a was powered off
          400 ms  a was powered on
          400 ms  b repaired its copy of a (1.1)
          400 ms  b lost power just after storing an update
          400 ms  c lost power just before storing an update
          500 ms  b was powered on
          600 ms  c was powered on
          610 ms  c repaired its copy of a (1.1)
          700 ms  a was replaced with a blank module
          700 ms  a rebuilt its configuration, as version 2.1
                    drew on: b (1.1), c (1.1)
                    decided: x=0 (2 of 2)

      At the end:
      a  on  2.1  x=0
      b  on  1.1  y=0
      c  on  1.1  y=0

      Messages: 30 sent, 0 lost, 0 duplicated

      """
    expect result.stderr == """
      info: rebuilt module="a" at_ms=700 sources="b@1.1 c@1.1"

      """
  })
}

test "neither damage that puts a value right nor a newer version is a repair" with scenarios {
  events = """
    at 100 damage b a x=bad
    at 200 damage b a x=0
    at 300 off a
    at 400 on a
    at 500 damage c a x=bad
    at 600 set a x=1
    at 700 replace a
    """

  with_tool(() => {
    result = run_tool(a_b_and_c + events)
    expect result.exit_code == 0
    expect result.stdout == """
          100 ms  b was given a damaged copy of a (1.1)
          200 ms  b was given a damaged copy of a (1.1)
          300 ms  a was powered off
          400 ms  a was powered on
          500 ms  c was given a damaged copy of a (1.1)
          600 ms  a changed to version 1.2
          700 ms  a was replaced with a blank module
          700 ms  a rebuilt its configuration, as version 2.1
                    drew on: b (1.2), c (1.2)
                    decided: x=1 (2 of 2)

      At the end:
      a  on  2.1  x=1
      b  on  1.1  y=0
      c  on  1.1  y=0

      Messages: 29 sent, 0 lost, 0 duplicated

      """
    expect result.stderr == """
      info: rebuilt module="a" at_ms=700 sources="b@1.2 c@1.2"

      """
  })
}

// a forgets c's first answer, but keeps its copy of c. c's second answer is the last that it needs.
test "an answer can repair a copy, which is reported before the rebuild that it brings"
    with scenarios {
  events = """
    at 100 off b
    at 200 replace a
    at 300 damage a c y=bad
    at 400 off a
    at 500 on b
    at 600 on a
    """

  with_tool(() => {
    result = run_tool(a_b_and_c + events)
    expect result.exit_code == 0
    expect result.stdout == """
          100 ms  b was powered off
          200 ms  a was replaced with a blank module
          300 ms  a was given a damaged copy of c (1.1)
          400 ms  a was powered off
          500 ms  b was powered on
          600 ms  a was powered on
          600 ms  a repaired its copy of c (1.1)
          600 ms  a rebuilt its configuration, as version 2.1
                    drew on: b (1.1), c (1.1)
                    decided: x=0 (2 of 2)

      At the end:
      a  on  2.1  x=0
      b  on  1.1  y=0
      c  on  1.1  y=0

      Messages: 22 sent, 0 lost, 0 duplicated

      """
  })
}
