// Which values the command calls wrong, and how they decide the exit code.
import random
import server/scenarios
import ../main { run_tool, with_tool }
import ../random_events
import ../scenario { Scenario }
import ./drawn_runs { network_for, plain_scenario, plain_seeds }
import ./vehicles { four_modules }
import ./verdict_model { expect_true_verdicts }

test "an update that's acknowledged too late for the rebuild leaves a wrong value" with scenarios {
  input = """
    module a x=old
    module b y=1
    module c z=1
    link a b c
    at 500 off c
    at 1000 set a x=new
    at 1000 replace a
    at 5000 on c
    """

  with_tool(() => {
    result = run_tool(input, "--loss 0 --seed 5")
    expect result.exit_code == 1
    expect result.stdout == """
          500 ms  c was powered off
         1000 ms  a changed to version 1.2
         1000 ms  a was replaced with a blank module
         5000 ms  c was powered on
         5033 ms  a rebuilt its configuration, as version 2.1
                    drew on: b (1.1), c (1.1)
                    decided: x=old (2 of 2)
                    wrong: x=old (should be new)

      At the end:
      a  on  2.1  x=old (wrong: x)
      b  on  1.1  y=1
      c  on  1.1  z=1

      Messages: 34 sent, 0 lost, 4 duplicated

      """
    expect result.stderr == """
      info: rebuilt module="a" at_ms=5033 sources="b@1.1 c@1.1"
      warn: wrong module="a" at_ms=5033 field="x"

      """
  })
}

test "a lone damaged copy leaves a wrong value, which counts while the module is off"
    with scenarios {
  input = """
    module a x=old y=1
    module b p=1
    module c q=1
    module d r=1
    link a b c d
    at 100 off c
    at 100 off d
    at 200 set a x=new
    at 300 damage b a y=9
    at 1000 replace a
    at 2000 on c
    at 2000 on d
    at 3000 off a
    """

  with_tool(() => {
    result = run_tool(input)
    expect result.exit_code == 1
    expect result.stdout == """
          100 ms  c was powered off
          100 ms  d was powered off
          200 ms  a changed to version 1.2
          300 ms  b was given a damaged copy of a (1.2)
         1000 ms  a was replaced with a blank module
         2000 ms  c was powered on
         2000 ms  d was powered on
         2000 ms  a rebuilt its configuration, as version 2.1
                    drew on: b (1.2)
                    too old: c (1.1), d (1.1)
                    decided: x=new (1 of 1)
                    decided: y=9 (1 of 1)
                    wrong: y=9 (should be 1)
         3000 ms  a was powered off

      At the end:
      a  off  2.1  x=new y=9 (wrong: y)
      b  on   1.1  p=1
      c  on   1.1  q=1
      d  on   1.1  r=1

      Messages: 32 sent, 0 lost, 0 duplicated

      """
    expect result.stderr == """
      info: rebuilt module="a" at_ms=2000 sources="b@1.2"
      warn: wrong module="a" at_ms=2000 field="y"

      """
  })
}

test "each rebuild reports wrong values, in the module line's order, after undecided ones"
    with scenarios {
  input = """
    module body variant=estate roof=panoramic hitch=off
    module engine p=1
    module brakes q=1
    module dash r=1
    link body engine brakes dash
    at 100 damage engine body hitch=on variant=saloon roof=fixed
    at 100 damage brakes body hitch=on variant=saloon roof=soft
    at 200 replace body
    at 300 replace body
    """

  with_tool(() => {
    result = run_tool(input)
    expect result.exit_code == 1
    expect result.stdout == """
          100 ms  engine was given a damaged copy of body (1.1)
          100 ms  brakes was given a damaged copy of body (1.1)
          200 ms  body was replaced with a blank module
          200 ms  body rebuilt its configuration, as version 2.1
                    drew on: engine (1.1), brakes (1.1), dash (1.1)
                    decided: variant=saloon (2 of 3)
                    decided: hitch=on (2 of 3)
                    undecided: roof (engine has fixed, brakes has soft, dash has panoramic)
                    wrong: variant=saloon (should be estate)
                    wrong: hitch=on (should be off)
          300 ms  body was replaced with a blank module
          300 ms  body rebuilt its configuration, as version 3.1
                    drew on: engine (2.1), brakes (2.1), dash (2.1)
                    decided: variant=saloon (3 of 3)
                    decided: hitch=on (3 of 3)
                    undecided: roof (engine has no value, brakes has no value, dash has no value)
                    wrong: variant=saloon (should be estate)
                    wrong: hitch=on (should be off)

      At the end:
      body    on  3.1  variant=saloon hitch=on (undecided: roof) (wrong: variant, hitch)
      engine  on  1.1  p=1
      brakes  on  1.1  q=1
      dash    on  1.1  r=1

      Messages: 44 sent, 0 lost, 0 duplicated

      """
    expect result.stderr == """
      info: rebuilt module="body" at_ms=200 sources="engine@1.1 brakes@1.1 dash@1.1"
      warn: undecided module="body" at_ms=200 field="roof"
      warn: wrong module="body" at_ms=200 field="variant"
      warn: wrong module="body" at_ms=200 field="hitch"
      info: rebuilt module="body" at_ms=300 sources="engine@2.1 brakes@2.1 dash@2.1"
      warn: undecided module="body" at_ms=300 field="roof"
      warn: wrong module="body" at_ms=300 field="variant"
      warn: wrong module="body" at_ms=300 field="hitch"

      """
  })
}

test "a change gives a field its right value just if it's stored" with scenarios {
  input = """
    module a x=1 y=1
    module b p=1
    link a b
    at 100 off a before-write
    at 110 set a x=2
    at 120 set a x=3
    at 200 on a
    at 300 off a after-write
    at 310 set a y=2
    at 400 replace a
    at 500 set a y=3
    at 600 replace a
    """

  with_tool(() => {
    result = run_tool(input)
    expect result.exit_code == 0
    expect result.stdout == """
          110 ms  a lost power just before storing an update
          120 ms  a wasn't changed, since it's off
          200 ms  a was powered on
          310 ms  a changed to version 1.2
          310 ms  a lost power just after storing an update
          400 ms  a was replaced with a blank module
          400 ms  a rebuilt its configuration, as version 2.1
                    drew on: b (1.1)
                    decided: x=1 (1 of 1)
                    decided: y=1 (1 of 1)
                    wrong: y=1 (should be 2)
          500 ms  a changed to version 2.2
          600 ms  a was replaced with a blank module
          600 ms  a rebuilt its configuration, as version 3.1
                    drew on: b (2.2)
                    decided: x=1 (1 of 1)
                    decided: y=3 (1 of 1)

      At the end:
      a  on  3.1  x=1 y=3
      b  on  1.1  p=1

      Messages: 18 sent, 0 lost, 0 duplicated

      """
  })
}

test "a wrong value doesn't count at the end once a change has made it right" with scenarios {
  input = """
    module a x=old
    module b y=1
    module c z=1
    link a b c
    at 100 off c
    at 200 set a x=new
    at 300 replace a
    at 400 replace b
    at 500 off a
    at 600 on a
    at 700 on c
    at 800 set a x=old
    """

  with_tool(() => {
    result = run_tool(input)
    expect result.exit_code == 0
    expect result.stdout == """
          100 ms  c was powered off
          200 ms  a changed to version 1.2
          300 ms  a was replaced with a blank module
          400 ms  b was replaced with a blank module
          400 ms  b rebuilt its configuration, as version 2.1
                    drew on: a (1.1)
                    decided: y=1 (1 of 1)
          500 ms  a was powered off
          600 ms  a was powered on
          700 ms  c was powered on
          700 ms  a rebuilt its configuration, as version 2.1
                    drew on: c (1.1)
                    decided: x=old (1 of 1)
                    wrong: x=old (should be new)
          800 ms  a changed to version 2.2

      At the end:
      a  on  2.2  x=old
      b  on  2.1  y=1
      c  on  1.1  z=1

      Messages: 34 sent, 0 lost, 0 duplicated

      """
  })
}

test "just the values that aren't right are called wrong, and exit 0 means that all are right"
    with scenarios {
  set_time_limit(120s)
  seed = each(0..plain_seeds)
  input = plain_scenario(seed)
  with_tool(() => expect_true_verdicts(scenario.parse(input), run_tool(input, network_for(seed))))
}

test "the changes that --random makes give right values too" with scenarios {
  seed = each(0..10)
  written = scenario.parse(four_modules)
  var rng = random.stream(seed, 1)  // These are the incidents that `run_scenario` adds.
  plan = Scenario { ..written, events: random_events.generate(written, 40, 150, edit rng) }
  with_tool(() => expect_true_verdicts(plan, run_tool(four_modules, "--random 40 --seed {seed}")))
}
