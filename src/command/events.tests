// What the command reports of events that can't happen, and of a module that's powered off.
import server/scenarios
import ../main { run_tool, with_tool }
import ./vehicles { a_b_and_c, three_modules }

test "an event that's skipped or called off is reported with the reason" with scenarios {
  with_tool(() => {
    result = run_tool(
      three_modules + """
        at 1 on body
        at 2 off body before-write
        at 3 on body
        at 4 off engine
        at 5 off engine after-write
        at 6 replace body
        at 7 damage body engine trim=9
        """
    )
    expect result.stdout.lines().first_items(6).map(line => line.trim()) == [
      "1 ms  body wasn't powered on, since it's on",
      "3 ms  body kept its power, since it had no update to store",
      "4 ms  engine was powered off",
      "5 ms  engine wasn't powered off, since it's off",
      "6 ms  body was replaced with a blank module",
      "7 ms  body wasn't given a damaged copy, since it has no copy yet",
    ]
  })
}

test "a module that's off can't be cut or damaged, and holds up a rebuild" with scenarios {
  events = """
    at 100 on b
    at 200 off b before-write
    at 300 on b
    at 400 off c
    at 500 off c after-write
    at 600 damage c a x=bad
    at 700 replace a
    """

  with_tool(() => {
    result = run_tool(a_b_and_c + events)
    expect result.exit_code == 1
    expect result.stdout == """
          100 ms  b wasn't powered on, since it's on
          300 ms  b kept its power, since it had no update to store
          400 ms  c was powered off
          500 ms  c wasn't powered off, since it's off
          600 ms  c wasn't given a damaged copy, since it's off
          700 ms  a was replaced with a blank module

      At the end:
      a  on   blank  waiting for c
      b  on   1.1    y=0
      c  off  1.1    y=0

      Messages: 11 sent, 0 lost, 0 duplicated

      """
  })
}

// A module that's off is described from its flash. Both logs have had a checkpoint by 500 changes.
test "a module has its last change after a long log, whether it stays off or not" with scenarios {
  count = each(120, 500)
  switches = each("off", "off on").words().list()
  var input = "module a x=0\nmodule b y=1\nlink a b\n", history = List<(Int, Text)>()
  for number in 1..=count {
    input.add("at {100 * number} set a x={number}\n")
    history.push((100 * number, "changed to version 1.{number + 1}"))
  }

  for at, power in switches {
    time = 100 * (count + 10 + at)
    input.add("at {time} {power} a\n")
    history.push((time, "was powered {power}"))
  }

  notes = history.map(((time, note)) => "{"{time}".pad_start(7)} ms  a {note}\n").join("")
  power = switches[switches.size - 1]
  with_tool(() => {
    result = run_tool(input)
    expect result.exit_code == 0
    expect result.stdout == """
      {notes}
      At the end:
      a  {power}  1.{count + 1}  x={count}
      b  {"on".pad_end(power.size)}  1.1    y=1

      Messages: {2 * (count + 1 + switches.size)} sent, 0 lost, 0 duplicated

      """
  })
}
