// What the command reports and logs of a rebuild. vote_model.tests has generated ones.
import server/scenarios
import ../main { run_tool, with_tool }
import ./vehicles { three_modules }

test "a rebuild is reported and logged with the copies that it drew on" with scenarios {
  with_tool(() => {
    result = run_tool(
      three_modules + "at 10 off dash\nat 20 set engine trim=2\nat 30 replace engine\nat 40 on dash"
    )
    expect result.exit_code == 0
    expect result.stderr == "info: rebuilt module=\"engine\" at_ms=40 sources=\"body@1.2\"\n"
    expect result.stdout == """
           10 ms  dash was powered off
           20 ms  engine changed to version 1.2
           30 ms  engine was replaced with a blank module
           40 ms  dash was powered on
           40 ms  engine rebuilt its configuration, as version 2.1
                    drew on: body (1.2)
                    too old: dash (1.1)
                    decided: variant=EU (1 of 1)
                    decided: trim=2 (1 of 1)

      At the end:
      engine  on  2.1  variant=EU trim=2
      body    on  1.1  doors=2
      dash    on  1.1  units=km

      Messages: 21 sent, 0 lost, 0 duplicated

      """
  })
}

test "each rebuild is reported under the version that it's issued as" with scenarios {
  with_tool(() => {
    result = run_tool(three_modules + "at 10 replace engine\nat 20 replace engine")
    expect result.stdout.contains("10 ms  engine rebuilt its configuration, as version 2.1\n")
    expect result.stdout.contains("20 ms  engine rebuilt its configuration, as version 3.1\n")
  })
}

test "an undecided field is reported with each copy's value" with scenarios {
  with_tool(() => {
    result = run_tool(three_modules + "at 10 damage body engine trim=9\nat 20 replace engine")
    expect result.exit_code == 1
    expect result.stdout.contains("10 ms  body was given a damaged copy of engine (1.1)\n")
    expect result.stdout.contains("  undecided: trim (body has 9, dash has 1)\n")
    expect result.stdout.contains("engine  on  2.1  variant=EU (undecided: trim)\n")
    expect result.stderr.ends_with("warn: undecided module=\"engine\" at_ms=20 field=\"trim\"\n")
  })
}

test "a module whose copies are all gone has every field undecided" with scenarios {
  with_tool(() => {
    result = run_tool(three_modules + "at 10 replace engine\nat 10 replace body")
    expect result.exit_code == 1
    expect result.stdout.contains("drew on: nothing, since no neighbour had a copy\n")
    expect result.stdout.contains("  undecided: doors\n")
    expect result.stdout.contains("body    on  2.1  (undecided: doors)\n")
    expect result.stderr.contains("warn: undecided module=\"body\" at_ms=10 field=\"doors\"\n")
  })
}

test "a module that's still blank says whom it's waiting for" with scenarios {
  with_tool(() => {
    result =
      run_tool(three_modules + "at 10 off dash\nat 20 replace engine\nat 30 set engine trim=2")
    expect result.exit_code == 1
    expect result.stdout.contains("30 ms  engine wasn't changed, since it's blank\n")
    expect result.stdout.contains("engine  on   blank  waiting for dash\n")
    expect result.stdout.contains("dash    off  1.1    units=km\n")
  })
}

// The logging library cuts a value short at 1,000 bytes, unless it's told otherwise.
test "the log names every source of a gateway that has many neighbours" with scenarios {
  units = List.filled_by(60, number => "control_unit_{number}")
  links = units.map(unit => "module {unit} x=1\nlink gateway {unit}\n").join("")
  sources = units.map(unit => "{unit}@1.1").join(" ")
  with_tool(() => {
    result = run_tool("module gateway x=1\n{links}at 10 replace gateway")
    expect result.stderr == "info: rebuilt module=\"gateway\" at_ms=10 sources=\"{sources}\"\n"
  })
}

test "the log gives a long name whole" with scenarios {
  name = "m".repeat(1500)
  field = "f".repeat(1500)
  with_tool(() => {
    result = run_tool(
      three_modules
        + "module {name} {field}=1\nlink {name} body\nat 10 replace {name}\nat 10 replace body"
    )
    expect result.stderr.contains("info: rebuilt module=\"{name}\" at_ms=10 sources=\"\"\n")
    expect result.stderr.contains("warn: undecided module=\"{name}\" at_ms=10 field=\"{field}\"\n")
  })
}
