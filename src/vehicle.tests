import system { FakeDisk, FakeLog }
import ./samples { record }
import ./scenario

with Fs, Disk, FileInfo, FileControl = FakeDisk.new(), Log = FakeLog.new()

const three_neighbours = """
  module engine variant=EU trim=1
  module body doors=2
  module dash units=km
  module brakes abs=on
  link engine body dash brakes

  """

const bad_network = Conditions { loss: 30, duplicates: 30, max_delay: 20 }

fn run(events: Str, conditions: Conditions = Conditions {}, seed: Int = 1) -> Vehicle {
  var car = Vehicle.new(scenario.parse(three_neighbours + events), conditions, seed, "car")
  while car.step() {}
  car
}

fn Vehicle.held(self, holder: Str, owner: Str) -> Record? {
  (try @boards[holder].node()).store.held.get(owner)
}

fn Vehicle.rebuilds(self) -> List<Rebuild> {
  @history.filter_map(note => if note.outcome is :rebuilt(rebuild, _) { rebuild } else { none })
}

test "a replaced module gets back its last change, and its copies of its neighbours" {
  car = run(
    "at 0 set engine trim=2\nat 0 set body doors=4\nat 1000 replace engine",
    bad_network,
    each(0..5),
  )
  expect car.rebuilds().map(rebuild => rebuild.sources.size) == [3]
  expect car.held("engine", "body") == record(1, 2, "doors=4")
  for holder in ["engine", "body", "dash", "brakes"] {
    expect car.held(holder, "engine") == record(2, 1, "variant=EU trim=2")
  }
}

test "a rebuild waits for the only neighbour with the newest copy, which kept it while off" {
  car = run("""
    at 0 off dash
    at 0 off brakes
    at 10 set engine trim=2
    at 20 off body
    at 30 replace engine
    at 40 on dash
    at 40 on brakes
    at 4000000000 on body
    """)
  expect car.rebuilds().map(rebuild => (rebuild.sources.size, rebuild.outdated.size)) == [(1, 2)]
  expect car.held("engine", "engine") == record(2, 1, "variant=EU trim=2")
}

test "a run ends though a neighbour stays off, and the blank module stays blank" {
  car = run("at 0 off body\nat 10 replace engine", bad_network)
  expect car.held("engine", "engine") is none
}

test "events happen in order of time, and those that can't are refused" {
  car = run(
    "at 5 on body\nat 1 off body\nat 1 off body\nat 2 set body doors=3\nat 6 on body\nat 7 replace body\nat 7 set body doors=3"
  )
  change = Action.set(Map.of_pairs([("doors", "3")]))
  expect car.history.first_items(7).map(note => note.outcome) == [
    :powered_off,
    :refused(:power_off, :is_off),
    :refused(change, :is_off),
    :powered_on,
    :refused(:power_on, :is_on),
    :replaced,
    :refused(change, :is_blank),
  ]
}
