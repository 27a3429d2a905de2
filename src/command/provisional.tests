// When the command has a module take a provisional configuration, and what that leaves alone.
import server/scenarios
import ../main { perfect_network, run_tool, with_tool }
import ../scenario
import ./drawn_runs { network_for, patience_for, patient_scenario, patient_seeds }
import ./vehicles { workshop }
import ./verdict_model { expect_true_verdicts }

test "a replacement runs on a provisional configuration while a neighbour stays off"
    with scenarios {
  input = workshop + """
    at 100  off dash
    at 200  set engine calibration=C115
    at 1000 replace engine
    """

  with_tool(() => {
    result = run_tool(input, "--patience 300")
    expect result.exit_code == 1
    expect result.stdout == """
          100 ms  dash was powered off
          200 ms  engine changed to version 1.2
         1000 ms  engine was replaced with a blank module
         1300 ms  engine is running on a provisional configuration, while waiting for dash
                    drew on: gearbox (1.2), brakes (1.2), body (1.2)
                    decided: variant=EU6-20T (3 of 3)
                    decided: calibration=C115 (3 of 3)
                    decided: start_stop=on (3 of 3)

      At the end:
      engine   on   provisional  variant=EU6-20T calibration=C115 start_stop=on (waiting for dash)
      gearbox  on   1.1          variant=DCT7 calibration=G21
      brakes   on   1.1          variant=ESC9 hill_hold=on
      body     on   1.1          variant=estate tow_hitch=off
      dash     off  1.1          units=km language=de

      Messages: 77 sent, 10 lost, 7 duplicated

      """
    expect result.stderr == """
      warn: provisional module="engine" at_ms=1300 sources="gearbox@1.2 brakes@1.2 body@1.2"

      """
  })
}

test "an answer with no copy doesn't count toward half of the neighbours" with scenarios {
  input = """
    module a x=1
    module b k=1
    module c k=1
    module d k=1
    module e k=1
    link a b c d e
    link b c
    at 100 off c
    at 100 off d
    at 100 off e
    at 1000 replace a
    at 1500 replace c
    at 2000 on d
    """

  with_tool(() => {
    result = run_tool(input, "{perfect_network} --patience 100")
    expect result.exit_code == 1
    expect result.stdout == """
          100 ms  c was powered off
          100 ms  d was powered off
          100 ms  e was powered off
         1000 ms  a was replaced with a blank module
         1500 ms  c was replaced with a blank module
         1500 ms  c rebuilt its configuration, as version 2.1
                    drew on: b (1.1)
                    decided: k=1 (1 of 1)
         2000 ms  d was powered on
         2000 ms  a is running on a provisional configuration, while waiting for e
                    drew on: b (1.1), d (1.1)
                    decided: x=1 (2 of 2)

      At the end:
      a  on   provisional  x=1 (waiting for e)
      b  on   1.1          k=1
      c  on   2.1          k=1
      d  on   1.1          k=1
      e  off  1.1          k=1

      Messages: 38 sent, 0 lost, 0 duplicated

      """
    expect result.stderr == """
      info: rebuilt module="c" at_ms=1500 sources="b@1.1"
      warn: provisional module="a" at_ms=2000 sources="b@1.1 d@1.1"

      """
  })
}

test "losing power or being replaced starts the wait again" with scenarios {
  input = """
    module a x=1
    module b k=1
    module c k=1
    link a b c
    at 100 off c
    at 1000 replace a
    at 1200 off a
    at 1300 on a
    at 1350 replace a
    at 2000 off a
    """

  with_tool(() => {
    result = run_tool(input, "{perfect_network} --patience 100")
    expect result.exit_code == 1
    expect result.stdout == """
          100 ms  c was powered off
         1000 ms  a was replaced with a blank module
         1100 ms  a is running on a provisional configuration, while waiting for c
                    drew on: b (1.1)
                    decided: x=1 (1 of 1)
         1200 ms  a was powered off
         1300 ms  a was powered on
         1350 ms  a was replaced with a blank module
         1450 ms  a is running on a provisional configuration, while waiting for c
                    drew on: b (1.1)
                    decided: x=1 (1 of 1)
         2000 ms  a was powered off

      At the end:
      a  off  blank
      b  on   1.1    k=1
      c  off  1.1    k=1

      Messages: 17 sent, 0 lost, 0 duplicated

      """
    expect result.stderr == """
      warn: provisional module="a" at_ms=1100 sources="b@1.1"
      warn: provisional module="a" at_ms=1450 sources="b@1.1"

      """
  })
}

test "a module that rebuilds at once takes none, and an answer that changes nothing isn't reported"
    with scenarios {
  input = """
    module a x=1
    module b k=1
    module c k=1
    module d k=1
    module e k=1
    link a b c d e
    at 1000 replace a
    at 2000 off d
    at 2000 off e
    at 3000 replace a
    at 4000 on d
    at 5000 on e
    """

  with_tool(() => {
    result = run_tool(input, "{perfect_network} --patience 0")
    expect result.exit_code == 0
    expect result.stdout == """
         1000 ms  a was replaced with a blank module
         1000 ms  a rebuilt its configuration, as version 2.1
                    drew on: b (1.1), c (1.1), d (1.1), e (1.1)
                    decided: x=1 (4 of 4)
         2000 ms  d was powered off
         2000 ms  e was powered off
         3000 ms  a was replaced with a blank module
         3000 ms  a is running on a provisional configuration, while waiting for d, e
                    drew on: b (2.1), c (2.1)
                    decided: x=1 (2 of 2)
         4000 ms  d was powered on
         5000 ms  e was powered on
         5000 ms  a rebuilt its configuration, as version 3.1
                    drew on: b (2.1), c (2.1), d (2.1), e (2.1)
                    decided: x=1 (4 of 4)

      At the end:
      a  on  3.1  x=1
      b  on  1.1  k=1
      c  on  1.1  k=1
      d  on  1.1  k=1
      e  on  1.1  k=1

      Messages: 58 sent, 0 lost, 0 duplicated

      """
    expect result.stderr == """
      info: rebuilt module="a" at_ms=1000 sources="b@1.1 c@1.1 d@1.1 e@1.1"
      warn: provisional module="a" at_ms=3000 sources="b@2.1 c@2.1"
      info: rebuilt module="a" at_ms=5000 sources="b@2.1 c@2.1 d@2.1 e@2.1"

      """
  })
}

test "a module on a provisional configuration is still blank to its neighbours" with scenarios {
  input = """
    module a x=1
    module b k=1
    module c k=1
    module d k=1
    link a b c d
    link b c d
    at 100 off d
    at 1000 replace a
    at 2000 replace d
    at 1500 replace b
    at 1700 damage b a x=9
    """

  with_tool(() => {
    result = run_tool(input, "{perfect_network} --patience 100")
    expect result.exit_code == 1
    expect result.stdout == """
          100 ms  d was powered off
         1000 ms  a was replaced with a blank module
         1100 ms  a is running on a provisional configuration, while waiting for d
                    drew on: b (1.1), c (1.1)
                    decided: x=1 (2 of 2)
         1500 ms  b was replaced with a blank module
         1600 ms  b is running on a provisional configuration, while waiting for d
                    drew on: a (1.1), c (1.1)
                    decided: k=1 (2 of 2)
         1700 ms  b wasn't given a damaged copy, since it has no copy yet
         2000 ms  d was replaced with a blank module
         2000 ms  d rebuilt its configuration, as version 2.1
                    drew on: nothing, since no neighbour had a copy
                    undecided: k
         2000 ms  a rebuilt its configuration, as version 2.1
                    drew on: b (1.1), c (1.1)
                    decided: x=1 (2 of 2)
         2000 ms  b rebuilt its configuration, as version 2.1
                    drew on: a (1.1), c (1.1)
                    decided: k=1 (2 of 2)

      At the end:
      a  on  2.1  x=1
      b  on  2.1  k=1
      c  on  1.1  k=1
      d  on  2.1  (undecided: k)

      Messages: 61 sent, 0 lost, 0 duplicated

      """
    expect result.stderr == """
      warn: provisional module="a" at_ms=1100 sources="b@1.1 c@1.1"
      warn: provisional module="b" at_ms=1600 sources="a@1.1 c@1.1"
      info: rebuilt module="d" at_ms=2000 sources=""
      warn: undecided module="d" at_ms=2000 field="k"
      info: rebuilt module="a" at_ms=2000 sources="b@1.1 c@1.1"
      info: rebuilt module="b" at_ms=2000 sources="a@1.1 c@1.1"

      """
  })
}

test "a run lasts until the longest patience is over" with scenarios {
  input = """
    module a z=1 y=1 x=1
    module b k=1
    module c k=1
    module d k=1
    module e k=1
    link a b c e d
    at 100 damage b a x=9 y=7
    at 100 damage c a x=9
    at 200 off d
    at 200 off e
    at 1000 replace a
    """

  with_tool(() => {
    result = run_tool(input, "{perfect_network} --patience 4294967295")
    expect result.exit_code == 1
    expect result.stdout == """
          100 ms  b was given a damaged copy of a (1.1)
          100 ms  c was given a damaged copy of a (1.1)
          200 ms  d was powered off
          200 ms  e was powered off
         1000 ms  a was replaced with a blank module
      4294968295 ms  a is running on a provisional configuration, while waiting for e, d
                    drew on: b (1.1), c (1.1)
                    decided: z=1 (2 of 2)
                    decided: x=9 (2 of 2)
                    undecided: y (b has 7, c has 1)
                    wrong: x=9 (should be 1)

      At the end:
      a  on   provisional  z=1 x=9 (undecided: y) (wrong: x) (waiting for e, d)
      b  on   1.1          k=1
      c  on   1.1          k=1
      d  off  1.1          k=1
      e  off  1.1          k=1

      Messages: 24 sent, 0 lost, 0 duplicated

      """
    expect result.stderr == """
      warn: provisional module="a" at_ms=4294968295 sources="b@1.1 c@1.1"
      warn: undecided module="a" at_ms=4294968295 field="y"
      warn: wrong module="a" at_ms=4294968295 field="x"

      """
  })
}

// Returns the lines of a report's history, without all that's said of provisional configurations.
fn without_provisional(report: Str) -> List<Text> {
  var lines = List<Text>(), is_provisional = false
  for line in report.cut_text("At the end:").0.lines() {
    if line.contains(" ms  ") { is_provisional = line.contains("running on a provisional") }
    if is_provisional or line.is_blank() or line.contains("revised: ") { continue }
    lines.push(line.replace("its configuration is provisional", "it's blank"))
  }

  lines
}

test "with or without a patience, a run has the same events, messages and exit code"
    with scenarios {
  set_time_limit(120s)
  seed = each(0..patient_seeds)
  input = patient_scenario(seed)
  options = network_for(seed)
  with_tool(() => {
    plain = run_tool(input, options)
    patient = run_tool(input, "{options} --patience {patience_for(seed)}")
    expect not plain.stdout.contains("provisional") and not plain.stdout.contains("revised")
    expect without_provisional(patient.stdout) == without_provisional(plain.stdout)
    expect patient.stdout.lines().last() == plain.stdout.lines().last()
    expect patient.exit_code == plain.exit_code
    expect_true_verdicts(scenario.parse(input), patient)
  })
}
