// Checks the rules in NOTES.md at every step of random runs. The checks go by what can be seen from
// outside a module: the acknowledgments on the network, and the records that it holds.
import io
import random
import sim
import system { FakeDisk, FakeLog }
import ./drawn_events { Mix, draw_events, weighted }
import ./flash_log
import ./network { Conditions }
import ./node { Message }
import ./random_events
import ./records { Record, Version }
import ./samples { draw_version }
import ./scenario { Scenario }
import ./vehicle { Vehicle }
import ./report

with Fs, Disk, FileInfo, FileControl = FakeDisk.new(), Log = FakeLog.new(), Monitor = Ledger {}

const design = """
  module engine variant=EU trim=1
  module body doors=2 roof=fixed
  module dash units=km
  module brakes abs=on
  link engine body dash brakes
  link body dash brakes
  """

// It loses and duplicates messages too.
const slow_network = Conditions { loss: 25, duplicates: 25, max_delay: 40 }

// One module's record of another, or of itself.
data Holding { holder: Text, owner: Text }

// `generation` is that of the holder.
data Sighting { version: Version?, generation: Int }

// Both outlast a replacement, so a new part is held to what its predecessors acknowledged.
type Ledger { acknowledged: Map<Holding, Sighting> = Map(), held: Map<Holding, Sighting> = Map() }

shared port Monitor = Ledger { note_step, has_kept_its_word, acknowledged_version }

fn Ledger.note_step(edit self, acks: List<(Holding, Version)>, held: Map<Holding, Sighting>) {
  @held = held
  for (holding, version) in acks {
    if @acknowledged.get(holding)?.version is some(earlier) and earlier >= version { continue }
    @acknowledged[holding] = Sighting { version, generation: held[holding].generation }
  }
}

// Only a replacement may be without a copy of what was acknowledged, and nobody may have an older
// one.
fn Ledger.has_kept_its_word(self) -> Bool {
  @acknowledged.all((holding, acknowledged) => {
    now = @held[holding]
    version = now.version else return now.generation > acknowledged.generation
    acknowledged.version is some(promised) and version >= promised
  })
}

fn Ledger.acknowledged_version(self, holding: Holding) -> Version? {
  @acknowledged.get(holding)?.version
}

fn holdings(car: Vehicle) -> List<Holding> {
  car.boards.keys().flat_map(holder => {
    (car.boards[holder].part.neighbours.keys() + [holder]).map(owner => Holding { holder, owner })
  })
}

fn Vehicle.record_of(self, holding: Holding) -> Record? {
  @boards[holding.holder].held(holding.owner)
}

fn observe(car: Vehicle) {
  var acks = List<(Holding, Version)>(), held = Map<Holding, Sighting>()
  for sent in car.network.in_flight() {
    if sent.message.body is :ack(version) {
      acks.push((Holding { holder: sent.message.from, owner: sent.message.to }, version))
    }
  }

  for holding in holdings(car) {
    generation = car.boards[holding.holder].part.generation
    held[holding] = Sighting { version: car.record_of(holding)?.version, generation }
  }

  Monitor.note_step(acks, held)
}

// Incidents come faster than messages do, so that old messages reach new parts.
fn busy_vehicle(
  seed: Int,
  modules: Str = design,
  conditions: Conditions = slow_network,
) -> Vehicle {
  plan = scenario.parse(modules)
  var rng = random.stream(seed, 1)
  events = random_events.generate(plan, 30, rng.between(5, 60), edit rng)
  Vehicle.new(Scenario { ..plan, events }, conditions, seed, "car")
}

// Links each module after the first to some earlier ones, which `choose` picks by their numbers.
fn design_of(size: Int, choose: fn(Int) -> List<Int>) -> Text {
  var text = ""
  for number in 0..size {
    text.add("module m{number} variant=V{number} trim=1\n")
    if number == 0 { continue }
    for earlier in choose(number) { text.add("link m{number} m{earlier}\n") }
  }

  text
}

// Each shape of vehicle comes with each kind of network, as the seed goes from 0 to 23.
fn varied_vehicle(seed: Int) -> Vehicle {
  var rng = random.stream(seed, 2)
  modules = match seed % 6 {
    0 => design_of(2, _ => [0])  // a pair
    1 => design_of(5, number => [number - 1])  // a chain
    2 => design_of(5, number => [number - 1, if number == 4 { 0 } else { number - 1 }])  // a ring
    3 => design_of(7, _ => [0])  // a star
    4 => design_of(5, number => List.filled_by(number, earlier => earlier))  // all linked
    else => design_of(8, number => [rng.below(number), rng.below(number)])
  }

  networks = [
    Conditions {},
    slow_network,
    Conditions { loss: 60, max_delay: 10 },
    Conditions { duplicates: 100, max_delay: 200 },  // Messages outlast several incidents.
  ]

  busy_vehicle(seed, modules, networks[seed / 6 % networks.size])
}

// Most of the changes give their version, which may be of any generation.
fn versioned_vehicle(seed: Int) -> Vehicle {
  var plan = scenario.parse(design), rng = random.stream(seed, 1)
  plan.events = random_events.generate(plan, 40, rng.between(5, 60), edit rng)
  for edit event in plan.events {
    if event.action is :set(values, _) and rng.chance(0.75) {
      event.action = :set(values, draw_version(edit rng))
    }
  }

  Vehicle.new(plan, slow_network, seed, "car")
}

fn expect_word_kept(take car: Vehicle) {
  always(
    () => Monitor.has_kept_its_word(),
    () => {
      while car.step() { observe(car) }
    },
  )
}

test "no module falls below a version that it acknowledged" {
  set_time_limit(120s)
  expect_word_kept(busy_vehicle(each(0..20)))
}

test "no module falls below a version that it acknowledged, in any shape of vehicle" {
  set_time_limit(120s)
  expect_word_kept(varied_vehicle(each(0..24)))
}

test "no module falls below a version that it acknowledged, whatever versions the changes give" {
  set_time_limit(120s)
  expect_word_kept(versioned_vehicle(each(0..12)))
}

// The engine's changes overtake each other, so older ones are still on their way to the new body.
test "no replacement falls below a version that its predecessor acknowledged" {
  changes = List.filled_by(10, time => "\nat {time} set engine trim={time}").join("")
  plan = scenario.parse("{design}{changes}\nat {each(15, 20, 30)} replace body")
  expect_word_kept(Vehicle.new(plan, slow_network, each(0..5), "car"))
}

test "what was acknowledged survives a failing disk, and then a power cut to the whole vehicle" {
  plan = scenario.parse("module a x=1\nmodule b y=1\nlink a b\nat 1 set a x=2\nat 2 set a x=3")
  var car = Vehicle.new(plan, Conditions {}, 1, "car")
  always(
    () => Monitor.has_kept_its_word(),
    () => {
      // A run ends at the disk's first failure.
      simulate(
        () => {
          while car.step() { observe(car) }
        } catch _ {}
      )
    },
  )

  _ = take car
  Disk.restart(Sim.below(9))
  if Monitor.acknowledged_version(Holding { holder: "b", owner: "a" }) is some(version) {
    expect flash_log.open("car/1").1.held["a"].version >= version
  }
}

fn is_damaged(value: Str) -> Bool { value.starts_with("damaged") }

fn expect_true_copies(take car: Vehicle) {
  var issued = Map<(Text, Version), Record>()
  loop {
    for name, fitted in car.boards {
      own = fitted.held(name) else continue
      expect issued.get_or_insert((name, own.version), own) == own
    }

    for holding in holdings(car) {
      held = car.record_of(holding) else continue
      original = issued[(holding.owner, held.version)].fields
      expect original.all((field, _) => held.fields.has(field))
      expect held.fields.all((field, value) => is_damaged(value) or original.get(field) == value)
    }

    if not car.step() { break }
  }

  for holding in holdings(car) {
    own = car.boards[holding.owner].held(holding.owner)
    expect own is some(record) and car.record_of(holding)?.version == record.version
  }
}

test "every copy is of a record that its owner issued, and all are current in the end" {
  set_time_limit(120s)
  expect_true_copies(busy_vehicle(each(20..40)))
}

test "copies are true, and current in the end, in any shape of vehicle" {
  set_time_limit(120s)
  expect_true_copies(varied_vehicle(each(24..48)))
}

test "copies are true, and current in the end, whatever versions the changes give" {
  set_time_limit(120s)
  expect_true_copies(versioned_vehicle(each(12..24)))
}

// What a neighbour of a replaced module had acknowledged at that moment.
data Promise { holder: Text, generation: Int, version: Version }

fn promises_to(car: Vehicle, owner: Text) -> List<Promise> {
  car.boards[owner].part.neighbours.filter_map(holder => {
    version = try Monitor.acknowledged_version(Holding { holder, owner })
    _ = try car.boards[holder].held(owner)
    Promise { holder, generation: car.boards[holder].part.generation, version }
  })
}

// Returns how many promises were checked.
fn expect_promises_kept(take car: Vehicle) -> Int {
  var promises = Map<Text, List<Promise>>(), seen = 0, checked = 0
  while car.step() {
    observe(car)
    for note in car.history[seen..] {
      if note.outcome is :replaced { promises[note.name] = promises_to(car, note.name) }
      :rebuilt(rebuild, _) = note.outcome else continue
      for promise in promises[note.name] {
        if car.boards[promise.holder].part.generation != promise.generation { continue }
        expect rebuild.vote.sources.first() is some(source)
          and source.record.version >= promise.version
        checked += 1
      }
    }

    seen = car.history.size
  }

  checked
}

test "a rebuild is as new as anything that a surviving neighbour had acknowledged" {
  set_time_limit(120s)
  _ = expect_promises_kept(busy_vehicle(each(40..60)))
}

test "a rebuild is as new as what was acknowledged, in any shape of vehicle" {
  set_time_limit(120s)
  _ = expect_promises_kept(varied_vehicle(each(48..72)))
}

test "a rebuild is as new as what was acknowledged, whatever versions the changes give" {
  set_time_limit(120s)
  _ = expect_promises_kept(versioned_vehicle(each(24..36)))
}

// Each part is changed and replaced so soon that offers to it may still be on their way.
test "a rebuild doesn't draw on a late offer to its predecessor" {
  set_time_limit(120s)
  incidents = List.filled_by(
    40,
    number => "at {250 * number} replace m0\nat {250 * number + 150} set m0 trim={number}\n",
  )
  plan = scenario.parse(design_of(2, _ => [0]) + incidents.join(""))
  car = Vehicle.new(plan, Conditions { duplicates: 100, max_delay: 200 }, each(0..8), "car")
  expect expect_promises_kept(car) > 0
}

// Expects the report to have a line for just those steps, other than damage, in which a copy comes
// to differ under the same version, and to have it first. Returns how many there were.
fn expect_repairs_reported(take car: Vehicle) -> Int {
  var expected = List<(Int, Text)>()
  loop {
    earlier = Map.of(holdings(car), holding => (holding, car.record_of(holding)))
    seen = car.history.size
    if not car.step() { break }
    if car.history.get(seen)?.outcome is some(:damaged(_, _)) { continue }
    for holding, record in earlier {
      (some(was), some(now)) = (record, car.record_of(holding)) else continue
      if now.version == was.version and now.fields != was.fields {
        repair = "{holding.holder} repaired its copy of {holding.owner} ({was.version})"
        expected.push((seen, "{car.now} ms  {repair}"))
      }
    }
  }

  notes = report.conclude(car).text
    .lines()
    .filter(line => line.contains(" ms  "))
    .map(line => copy line.trim())
  reported = List.filled_by(notes.size, at => (at, notes[at]))
  expect reported.filter(((_, note)) => note.contains("repaired")) == expected
  expected.size
}

// Modules are often powered on or replaced, and so send or offer a record whose copy is damaged.
const damaging_mix = Mix {
  names: ["engine", "body", "dash"],
  incidents: weighted([
    (:set, 1),
    (:damage_copy, 10),
    (:replace, 2),
    (:cut_before_write, 2),
    (:cut_after_write, 2),
    (:restart, 4),
    (:on, 6),
  ]),
  gaps: List.filled_by(15, gap => gap),
}

fn damaged_vehicle(seed: Int) -> Vehicle {
  var rng = random.stream(seed, 1)
  events = draw_events(design, damaging_mix, 80, edit rng)
  Vehicle.new(scenario.parse("{design}\n{events}"), slow_network, seed, "car")
}

test "no copy changes under its version without a line in the report" {
  set_time_limit(120s)
  expect expect_repairs_reported(damaged_vehicle(each(0..24))) > 0
}

// Returns the kind of the message, if it would repair the receiver's copy of its sender.
fn kind_of_repair(car: Vehicle, message: Message) -> Text? {
  receiver = try car.boards[message.to].node()
  (kind, sent) = match message.body {
    :update(record) => ("update", record)
    :offer(offer) if offer.generation == receiver.part.generation => ("offer", try offer.own_record)
    :offer(_) | :ack(_) | :request(_) => return none
  }

  held = try receiver.store.held.get(message.from)
  if held.version == sent.version and held != sent { kind } else { none }
}

// Returns the kind of each message that arrives to repair a copy, and any cut that it meets.
fn repair_cases_met(take car: Vehicle) -> List<Text> {
  var met = List<Text>()
  loop {
    next = copy car.network.in_flight().min_by(sent => (sent.arrival, sent.number))
    kind = if next is some(sent) { kind_of_repair(car, sent.message) } else { none }
    seen = car.history.size
    if not car.step() { return met }
    (some(sent), some(how)) = (next, kind) else continue
    if car.network.in_flight().count(other => other == sent) > 0 { continue }
    met.push(how)
    for note in car.history[seen..] {
      if note.outcome is :lost_power(point) { met.push("cut {point.name}") }
    }
  }
}

test "the damaged runs meet repairs by an update and by an offer, and cuts during them" {
  run_as_written()
  set_time_limit(120s)
  var met = List<Text>()
  for seed in 0..24 {
    met.extend(repair_cases_met(damaged_vehicle(seed)))
    io.remove_tree("car")
  }

  expect Set.of(met) == Set.of(["update", "offer", "cut before_write", "cut after_write"])
}
