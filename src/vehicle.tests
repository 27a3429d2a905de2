import system { FakeDisk, FakeLog }
import ./random_events
import ./samples { record }
import ./scenario
import ./voting { Vote }

with Fs, Disk, FileInfo, FileControl = FakeDisk.new(), Log = FakeLog.new()

const three_neighbours = """
  module engine variant=EU trim=1
  module body doors=2
  module dash units=km
  module brakes abs=on
  link engine body dash brakes

  """

const lossy_network = Conditions { loss: 30, duplicates: 30, max_delay: 20 }

fn run(events: Str, conditions: Conditions = Conditions {}, seed: Int = 1) -> Vehicle {
  var car = Vehicle.new(scenario.parse(three_neighbours + events), conditions, seed, "car")
  while car.step() {}
  car
}

fn Vehicle.held(self, holder: Str, owner: Str) -> Record? { @boards[holder].held(owner) }

fn Vehicle.rebuilds(self) -> List<Vote> {
  @history.filter_map(note => if note.outcome is :rebuilt(outcome, _) {
    outcome.vote
  } else {
    none
  })
}

// The proofs in link_model.stet start from this state.
test "a vehicle leaves the factory with each record and each backup at its owner's first version" {
  plan = scenario.parse(three_neighbours + "link body dash")
  car = Vehicle.new(plan, Conditions {}, 1, "car")
  for holder, design in plan.modules {
    expect car.boards[holder].part.neighbours == design.neighbours
    for owner, original in plan.modules {
      first = Record { version: car.boards[owner].part.first_version(), fields: original.fields }
      is_held = owner == holder or design.neighbours.has(owner)
      expect car.held(holder, owner) == if is_held { first } else { none }
    }
  }
}

test "a replaced module gets back its last change, and its copies of its neighbours" {
  car = run(
    "at 0 set engine trim=2\nat 0 set body doors=4\nat 1000 replace engine",
    lossy_network,
    each(0..5),
  )
  expect car.rebuilds().map(rebuild => rebuild.sources.size) == [3]
  expect car.held("engine", "body") == record(1, 2, "doors=4")
  for holder in ["engine", "body", "dash", "brakes"] {
    expect car.held(holder, "engine") == record(2, 1, "variant=EU trim=2")
  }
}

test "a rebuild waits for the only neighbour with the newest copy, which kept it while off" {
  car = run("""
    at 0 off dash
    at 0 off brakes
    at 10 set engine trim=2
    at 20 off body
    at 30 replace engine
    at 40 on dash
    at 40 on brakes
    at 4000000000 on body
    """)
  expect car.rebuilds().map(rebuild => (rebuild.sources.size, rebuild.outdated.size)) == [(1, 2)]
  expect car.held("engine", "engine") == record(2, 1, "variant=EU trim=2")
}

// Only the body has the engine's change. It's waiting for the brakes when it offers that, so it has
// no record of its own to give, and the engine asks again once the next body has rebuilt.
test "a copy that was offered still counts after its holder is replaced and answers again" {
  car = run("""
    link body brakes
    at 10 off dash
    at 10 off brakes
    at 20 set engine trim=2
    at 30 replace body
    at 40 replace engine
    at 50 replace body
    at 60 on brakes
    at 70 on dash
    """)
  expect car.held("engine", "engine") == record(2, 1, "variant=EU trim=2")
}

test "a run ends though a neighbour stays off, and the blank module stays blank" {
  car = run("at 0 off body\nat 10 replace engine", lossy_network)
  expect car.held("engine", "engine") is none
}

test "events happen in order of time, and those that can't are refused" {
  car = run(
    "at 5 on body\nat 1 off body\nat 1 off body\nat 2 set body doors=3\nat 6 on body\nat 7 replace body\nat 7 set body doors=3"
  )
  change = Action.set(Map.of_pairs([("doors", "3")]), none)
  expect car.history.first_items(7).map(note => note.outcome) == [
    :powered_off,
    :refused(:power_off, :is_off),
    :refused(change, :is_off),
    :powered_on,
    :refused(:power_on, :is_on),
    :replaced,
    :refused(change, :by_node(:is_blank)),
  ]
}

// The body loses power as it stores the engine's change, and the engine is replaced before it can
// send that again. The other neighbours never hear of it.
fn trim_after_cut(point: Str) -> Text {
  car = run("""
    at 10 off dash
    at 10 off brakes
    at 10 off body {point}
    at 20 set engine trim=2
    at 30 replace engine
    at 40 on body
    at 40 on dash
    at 40 on brakes
    """)
  car.rebuilds()[0].fields["trim"]
}

test "an update is lost if the power fails before the write" {
  expect trim_after_cut("before-write") == "1"
}

test "an update is kept if the power fails after the write" {
  expect trim_after_cut("after-write") == "2"
}

test "a module that loses power during an update doesn't acknowledge it" {
  car = run("at 10 off body {each("before-write", "after-write")}\nat 20 set engine trim=2")
  expect not car.boards["body"].is_on()
  expect car.boards["engine"].node()?.unanswered().map(message => message.to) == ["body"]
}

test "a change that was stored as the power failed is sent out when the power is back" {
  car = run("at 10 off engine after-write\nat 20 set engine trim=2\nat 30 on engine")
  expect car.held("body", "engine") == record(1, 2, "variant=EU trim=2")
}

test "a rebuild that loses power is finished later, and reported once" {
  point = each("before-write", "after-write")
  car = run(
    "at 10 replace engine\nat {each(10..40)} off engine {point}\nat 500 on engine",
    Conditions { max_delay: 10 },
  )
  expect car.rebuilds().size == 1
  expect car.held("dash", "engine") == record(2, 1, "variant=EU trim=1")
}

test "powering on calls off a cut that hasn't happened" {
  car = run("at 10 off body before-write\nat 20 on body\nat 30 set engine trim=2")
  expect car.history[0].outcome == :cut_called_off
  expect car.held("body", "engine") == record(1, 2, "variant=EU trim=2")
}

test "a damaged copy is outvoted, and is replaced by the rebuilt record" {
  car = run("at 500 damage body engine trim=9\nat 500 replace engine", lossy_network, each(0..5))
  expect car.rebuilds()[0].sources.any(backup => backup.record.fields["trim"] == "9")
  expect car.held("body", "engine") == record(2, 1, "variant=EU trim=1")
}

test "an undecided field stays undecided through later rebuilds, until it's set" {
  car = run("""
    at 10 damage body engine trim=8
    at 10 damage dash engine trim=9
    at 20 replace engine
    at 30 replace engine
    at 40 set engine trim=2
    at 50 replace engine
    """)
  expect car.rebuilds().map(rebuild => rebuild.undecided.size) == [1, 1, 0]
  expect car.held("engine", "engine") == record(4, 1, "variant=EU trim=2")
}

// Returns the history, without what it says of wrong values.
fn Vehicle.decisions(self) -> List<Note> {
  @history.map(note => {
    :rebuilt(outcome, version) = note.outcome else return note
    Note { ..note, outcome: :rebuilt(VoteOutcome { ..outcome, wrong: [] }, version) }
  })
}

test "a run goes the same way whatever the simulation takes the right values to be" {
  seed = each(0..10)
  written = scenario.parse(three_neighbours)
  var rng = random.stream(seed, 1)
  plan = Scenario { ..written, events: random_events.generate(written, 40, 40, edit rng) }
  var car = Vehicle.new(plan, lossy_network, seed, "car")
  var misled = Vehicle.new(plan, lossy_network, seed, "misled")
  while car.step() {
    for name, design in plan.modules {
      for field, _ in design.fields { misled.right_values[name][field] = "other" }
    }

    expect misled.step()
    expect misled.network.in_flight() == car.network.in_flight()
  }

  expect not misled.step()
  expect misled.history != car.history and misled.decisions() == car.decisions()
  for name, _ in plan.modules { expect misled.held(name, name) == car.held(name, name) }
}
