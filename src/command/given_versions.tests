// What the command does with a change that gives its version.
import server/scenarios { CommandResult }
import ../main { defaults, perfect_network, run_tool, with_tool }
import ../scenario
import ./drawn_runs { network_for, versioned_scenario, versioned_seeds }
import ./vehicles { a_b_and_c, three_modules, workshop }
import ./verdict_model { expect_true_verdicts }
import ./version_model { expect_true_versions }

test "a change has the version that its line gives, in the report and in the neighbours' copies"
    with scenarios {
  input = workshop + """
    at 100  off dash
    at 200  set engine as 1.7 calibration=C120
    at 1000 replace engine
    at 1500 on dash
    """

  with_tool(() => {
    result = run_tool(input, defaults)
    expect result.exit_code == 0
    expect result.stdout == """
          100 ms  dash was powered off
          200 ms  engine changed to version 1.7
         1000 ms  engine was replaced with a blank module
         1500 ms  dash was powered on
         1533 ms  engine rebuilt its configuration, as version 2.1
                    drew on: gearbox (1.7), brakes (1.7), body (1.7)
                    too old: dash (1.1)
                    decided: variant=EU6-20T (3 of 3)
                    decided: calibration=C120 (3 of 3)
                    decided: start_stop=on (3 of 3)

      At the end:
      engine   on  2.1  variant=EU6-20T calibration=C120 start_stop=on
      gearbox  on  1.1  variant=DCT7 calibration=G21
      brakes   on  1.1  variant=ESC9 hill_hold=on
      body     on  1.1  variant=estate tow_hitch=off
      dash     on  1.1  units=km language=de

      Messages: 108 sent, 10 lost, 10 duplicated

      """
  })
}

test "a plain change goes on from a given version" with scenarios {
  input = """
    module a x=1 y=1
    module b k=1
    module c k=1
    link a b c
    at 100 set a as 1.9 x=2
    at 200 off c
    at 300 set a y=3
    at 400 replace a
    at 500 on c
    """

  with_tool(() => {
    result = run_tool(input)
    expect result.exit_code == 0
    expect result.stdout == """
          100 ms  a changed to version 1.9
          200 ms  c was powered off
          300 ms  a changed to version 1.10
          400 ms  a was replaced with a blank module
          500 ms  c was powered on
          500 ms  a rebuilt its configuration, as version 2.1
                    drew on: b (1.10)
                    too old: c (1.9)
                    decided: x=2 (1 of 1)
                    decided: y=3 (1 of 1)

      At the end:
      a  on  2.1  x=2 y=3
      b  on  1.1  k=1
      c  on  1.1  k=1

      Messages: 25 sent, 0 lost, 0 duplicated

      """
  })
}

test "a plain change goes on from the largest version that a line can give" with scenarios {
  with_tool(() => {
    result =
      run_tool(three_modules + "at 10 set engine as 1.4294967295 trim=2\nat 20 set engine trim=3")
    expect result.stdout.contains("20 ms  engine changed to version 1.4294967296\n")
  })
}

test "a replacement can be given any later revision, up to the largest" with scenarios {
  input = """
    module a x=1 y=1
    module b k=1
    module c k=1
    link a b c
    at 100 replace a
    at 200 set a as 2.40 x=2
    at 300 replace a
    at 400 set a as 3.4294967295 y=5
    """

  with_tool(() => {
    result = run_tool(input)
    expect result.exit_code == 0
    expect result.stdout == """
          100 ms  a was replaced with a blank module
          100 ms  a rebuilt its configuration, as version 2.1
                    drew on: b (1.1), c (1.1)
                    decided: x=1 (2 of 2)
                    decided: y=1 (2 of 2)
          200 ms  a changed to version 2.40
          300 ms  a was replaced with a blank module
          300 ms  a rebuilt its configuration, as version 3.1
                    drew on: b (2.40), c (2.40)
                    decided: x=2 (2 of 2)
                    decided: y=1 (2 of 2)
          400 ms  a changed to version 3.4294967295

      At the end:
      a  on  3.4294967295  x=2 y=5
      b  on  1.1           k=1
      c  on  1.1           k=1

      Messages: 36 sent, 0 lost, 0 duplicated

      """
  })
}

test "a given version is taken just if the change is stored before the power fails" with scenarios {
  input = """
    module a x=1 y=1
    module b k=1
    module c k=1
    link a b c
    at 100 off a before-write
    at 200 set a as 1.20 x=2
    at 300 on a
    at 400 set a y=2
    at 500 off a after-write
    at 600 set a as 1.30 y=3
    at 700 on a
    at 800 set a y=4
    """

  with_tool(() => {
    result = run_tool(input)
    expect result.exit_code == 0
    expect result.stdout == """
          200 ms  a lost power just before storing an update
          300 ms  a was powered on
          400 ms  a changed to version 1.2
          600 ms  a changed to version 1.30
          600 ms  a lost power just after storing an update
          700 ms  a was powered on
          800 ms  a changed to version 1.31

      At the end:
      a  on  1.31  x=1 y=4
      b  on  1.1   k=1
      c  on  1.1   k=1

      Messages: 24 sent, 0 lost, 0 duplicated

      """
  })
}

test "a rebuild is above a version of a later generation, and so replaces its copies"
    with scenarios {
  generation = each(2, 3, 4294967295)
  with_tool(() => {
    result = run_tool(
      three_modules + """
        at 10 set engine as {generation}.1 trim=2
        at 20 {each("off", "on")} engine
        at 30 replace engine
        at 40 set engine trim=3
        at 50 replace engine
        """
    )
    expect result.exit_code == 0
    expect result.stdout.contains("rebuilt its configuration, as version {generation + 1}.1\n")
    expect result.stdout.contains("drew on: body ({generation + 1}.2), dash ({generation + 1}.2)\n")
    expect result.stdout.contains("engine  on  {generation + 2}.1  variant=EU trim=3\n")
  })
}

test "changes and replacements count on past the largest version that a line can give"
    with scenarios {
  events = """
    at 100 set a as 3.7 x=1
    at 200 off a
    at 300 replace a
    at 400 set a as 4294967295.4294967295 x=2
    at 500 set a x=3
    at 600 replace a
    """

  with_tool(() => {
    result = run_tool(a_b_and_c + events)
    expect result.exit_code == 0
    expect result.stdout == """
          100 ms  a changed to version 3.7
          200 ms  a was powered off
          300 ms  a was replaced with a blank module
          300 ms  a rebuilt its configuration, as version 4.1
                    drew on: b (3.7), c (3.7)
                    decided: x=1 (2 of 2)
          400 ms  a changed to version 4294967295.4294967295
          500 ms  a changed to version 4294967295.4294967296
          600 ms  a was replaced with a blank module
          600 ms  a rebuilt its configuration, as version 4294967296.1
                    drew on: b (4294967295.4294967296), c (4294967295.4294967296)
                    decided: x=3 (2 of 2)

      At the end:
      a  on  4294967296.1  x=3
      b  on  1.1           y=0
      c  on  1.1           y=0

      Messages: 40 sent, 0 lost, 0 duplicated

      """
  })
}

test "a field may be called as" with scenarios {
  input = """
    module a as=off x=1
    module b k=1
    link a b
    at 100 set a as=on
    at 200 set a as 1.12 as=auto x=2
    """

  with_tool(() => {
    result = run_tool(input)
    expect result.exit_code == 0
    expect result.stdout == """
          100 ms  a changed to version 1.2
          200 ms  a changed to version 1.12

      At the end:
      a  on  1.12  as=auto x=2
      b  on  1.1   k=1

      Messages: 8 sent, 0 lost, 0 duplicated

      """
  })
}

test "a bad version, or one with no value after it, exits with 2" with scenarios {
  modules = "module a x=1 y=1\nmodule b k=1\nmodule c k=1\nlink a b c\n"
  with_tool(() => {
    expect run_tool(modules + "at 100 set a as 1.0 x=2\n", defaults) == CommandResult {
      exit_code: 2,
      stderr: "peer-backup: line 5: the version has to be two numbers from 1 to 4294967295, as in 1.7\n",
    }

    expect run_tool(modules + "at 100 set a as 1.7\n", defaults) == CommandResult {
      exit_code: 2,
      stderr: "peer-backup: line 5: expected set NAME as VERSION FIELD=VALUE...\n",
    }
  })
}

test "versions and right values are as in the plain models, whatever versions the changes give"
    with scenarios {
  set_time_limit(120s)
  seed = each(0..versioned_seeds)
  input = versioned_scenario(seed)
  with_tool(() => {
    result = run_tool(input, network_for(seed))
    expect_true_versions(scenario.parse(input), result.stdout)
    expect_true_verdicts(scenario.parse(input), result)
  })
}
