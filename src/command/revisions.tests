// What the command says of the fields that a vote revises in a provisional configuration.
import server/scenarios
import ../main { perfect_network, run_tool, with_tool }

test "a change is skipped until the rebuild, which says what it revised" with scenarios {
  input = """
    module a x=old y=1
    module b k=1
    module c k=1
    module d k=1
    link a b c d
    at 100 off b
    at 100 off c
    at 200 set a x=new
    at 300 off d
    at 300 off a
    at 400 on b
    at 400 on c
    at 1000 replace a
    at 1100 set a y=2
    at 1101 set a y=3
    at 2000 on d
    at 3000 set a y=4
    """

  with_tool(() => {
    result = run_tool(input, "{perfect_network} --patience 100")
    expect result.exit_code == 0
    expect result.stdout == """
          100 ms  b was powered off
          100 ms  c was powered off
          200 ms  a changed to version 1.2
          300 ms  d was powered off
          300 ms  a was powered off
          400 ms  b was powered on
          400 ms  c was powered on
         1000 ms  a was replaced with a blank module
         1100 ms  a wasn't changed, since it's blank
         1100 ms  a is running on a provisional configuration, while waiting for d
                    drew on: b (1.1), c (1.1)
                    decided: x=old (2 of 2)
                    decided: y=1 (2 of 2)
                    wrong: x=old (should be new)
         1101 ms  a wasn't changed, since its configuration is provisional
         2000 ms  d was powered on
         2000 ms  a rebuilt its configuration, as version 2.1
                    drew on: d (1.2)
                    too old: b (1.1), c (1.1)
                    decided: x=new (1 of 1)
                    decided: y=1 (1 of 1)
                    revised: x (was old)
         3000 ms  a changed to version 2.2

      At the end:
      a  on  2.2  x=new y=4
      b  on  1.1  k=1
      c  on  1.1  k=1
      d  on  1.1  k=1

      Messages: 36 sent, 0 lost, 0 duplicated

      """
    expect result.stderr == """
      warn: provisional module="a" at_ms=1100 sources="b@1.1 c@1.1"
      warn: wrong module="a" at_ms=1100 field="x"
      info: rebuilt module="a" at_ms=2000 sources="d@1.2"

      """
  })
}

test "a later answer can give a provisional field a value, and the last can take it away"
    with scenarios {
  input = """
    module a x=1 y=1
    module b k=1
    module c k=1
    module d k=1
    module e k=1
    link a b c d e
    at 100 damage b a x=9
    at 100 damage e a x=8
    at 200 off d
    at 200 off e
    at 1000 replace a
    at 2000 on d
    at 3000 on e
    """

  with_tool(() => {
    result = run_tool(input, "{perfect_network} --patience 100")
    expect result.exit_code == 1
    expect result.stdout == """
          100 ms  b was given a damaged copy of a (1.1)
          100 ms  e was given a damaged copy of a (1.1)
          200 ms  d was powered off
          200 ms  e was powered off
         1000 ms  a was replaced with a blank module
         1100 ms  a is running on a provisional configuration, while waiting for d, e
                    drew on: b (1.1), c (1.1)
                    decided: y=1 (2 of 2)
                    undecided: x (b has 9, c has 1)
         2000 ms  d was powered on
         2000 ms  a is running on a provisional configuration, while waiting for e
                    drew on: b (1.1), c (1.1), d (1.1)
                    decided: x=1 (2 of 3)
                    decided: y=1 (3 of 3)
                    revised: x (had no value)
         3000 ms  e was powered on
         3000 ms  a rebuilt its configuration, as version 2.1
                    drew on: b (1.1), c (1.1), d (1.1), e (1.1)
                    decided: y=1 (4 of 4)
                    undecided: x (b has 9, c has 1, d has 1, e has 8)
                    revised: x (was 1)

      At the end:
      a  on  2.1  y=1 (undecided: x)
      b  on  1.1  k=1
      c  on  1.1  k=1
      d  on  1.1  k=1
      e  on  1.1  k=1

      Messages: 40 sent, 0 lost, 0 duplicated

      """
    expect result.stderr == """
      warn: provisional module="a" at_ms=1100 sources="b@1.1 c@1.1"
      warn: undecided module="a" at_ms=1100 field="x"
      warn: provisional module="a" at_ms=2000 sources="b@1.1 c@1.1 d@1.1"
      info: rebuilt module="a" at_ms=3000 sources="b@1.1 c@1.1 d@1.1 e@1.1"
      warn: undecided module="a" at_ms=3000 field="x"

      """
  })
}

// a's provisional configuration comes from b's old copy, and its rebuild from c's damaged one. c is
// blank, and so has no record for a to store. That makes the rebuild a's next write. It comes at
// 100 ms, when a next repeats its request.
const revised_by_last_answer = """
  module a z=1 y=1 x=1
  module b k=1
  module c k=1
  module d k=1
  link a b c
  link c d
  at 10 off b
  at 20 set a x=2 z=2
  at 30 off d
  at 30 replace c
  at 40 damage c a y=9
  at 50 off c
  at 60 replace a
  at 70 on b
  at 90 on c

  """

test "revised fields come in the module line's order before wrong ones, even if the power fails"
    with scenarios {
  is_cut = each(false, true)
  input = revised_by_last_answer + if is_cut { "at 80 off a after-write" } else { "" }
  with_tool(() => {
    result = run_tool(input, "{perfect_network} --patience 0")
    expect result.stdout.contains("""
          100 ms  a rebuilt its configuration, as version 2.1
                    drew on: c (1.2)
                    too old: b (1.1)
                    decided: z=2 (1 of 1)
                    decided: y=9 (1 of 1)
                    decided: x=2 (1 of 1)
                    revised: z (was 1)
                    revised: y (was 1)
                    revised: x (was 1)
                    wrong: y=9 (should be 1)
      {if is_cut { "    100 ms  a lost power just after storing an update\n" } else { "" }}
      At the end:
      """)
  })
}

test "a rebuild revises nothing of a provisional configuration that was forgotten" with scenarios {
  events =
    each("at 86 replace a", "at 86 off a\nat 105 on a", "at 86 off a before-write\nat 105 on a")
  with_tool(() => {
    report = run_tool(revised_by_last_answer + events, "{perfect_network} --patience 25").stdout
    expect report.contains("85 ms  a is running on a provisional configuration")
    expect report.contains("a rebuilt its configuration") and not report.contains("revised")
  })
}

test "a rebuild that's cut after the write is judged, logged and listed at the end" with scenarios {
  input = """
    module a z=1 y=1 x=1
    module b k=1
    module c k=1
    module d k=1
    link a b c
    link c d
    at 100 off b
    at 200 set a x=2 z=2
    at 300 off d
    at 300 replace c
    at 400 damage c a y=9
    at 500 off c
    at 600 replace a
    at 700 on b
    at 800 off a after-write
    at 900 on c
    """

  with_tool(() => {
    result = run_tool(input, "{perfect_network} --patience 0")
    expect result.exit_code == 1
    expect result.stdout == """
          100 ms  b was powered off
          200 ms  a changed to version 1.2
          300 ms  d was powered off
          300 ms  c was replaced with a blank module
          300 ms  c is running on a provisional configuration, while waiting for d
                    drew on: a (1.1)
                    decided: k=1 (1 of 1)
          400 ms  c was given a damaged copy of a (1.2)
          500 ms  c was powered off
          600 ms  a was replaced with a blank module
          700 ms  b was powered on
          700 ms  a is running on a provisional configuration, while waiting for c
                    drew on: b (1.1)
                    decided: z=1 (1 of 1)
                    decided: y=1 (1 of 1)
                    decided: x=1 (1 of 1)
                    wrong: z=1 (should be 2)
                    wrong: x=1 (should be 2)
          900 ms  c was powered on
          910 ms  a rebuilt its configuration, as version 2.1
                    drew on: c (1.2)
                    too old: b (1.1)
                    decided: z=2 (1 of 1)
                    decided: y=9 (1 of 1)
                    decided: x=2 (1 of 1)
                    revised: z (was 1)
                    revised: y (was 1)
                    revised: x (was 1)
                    wrong: y=9 (should be 1)
          910 ms  a lost power just after storing an update

      At the end:
      a  off  2.1    z=2 y=9 x=2 (wrong: y)
      b  on   1.1    k=1
      c  on   blank  waiting for d
      d  off  1.1    k=1

      Messages: 26 sent, 0 lost, 0 duplicated

      """
    expect result.stderr == """
      warn: provisional module="c" at_ms=300 sources="a@1.1"
      warn: provisional module="a" at_ms=700 sources="b@1.1"
      warn: wrong module="a" at_ms=700 field="z"
      warn: wrong module="a" at_ms=700 field="x"
      info: rebuilt module="a" at_ms=910 sources="c@1.2"
      warn: wrong module="a" at_ms=910 field="y"

      """
  })
}
