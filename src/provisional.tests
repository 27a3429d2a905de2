// Checks provisional configurations on random runs, against the same run without any patience.
import io
import random
import system { FakeDisk, FakeLog }
import ./drawn_events { Mix, draw_events, weighted }
import ./history { Note, VoteOutcome }
import ./network { Conditions, InFlight }
import ./records { Record }
import ./revisions { RevisedField }
import ./right_values { WrongValue }
import ./scenario { Scenario }
import ./vehicle { Vehicle }
import ./voting { Backup }

with Fs, Disk, FileInfo, FileControl = FakeDisk.new(), Log = FakeLog.new()

// The modules have from one to five neighbours, and neither they nor their fields are in
// alphabetical order.
const design = """
  module f y=0 x=0
  module a y=0 x=0
  module e y=0 x=0
  module b y=0 x=0
  module d y=0 x=0
  module c y=0 x=0
  link a b c d e f
  link b c d e
  link c d

  """

// Modules often stay off for good, and many events share a millisecond.
const mix = Mix {
  names: ["a", "a", "a", "b", "b", "c", "d", "e"],
  incidents: weighted([
    (:set, 4),
    (:damage_copy, 12),
    (:replace, 6),
    (:neighbour_off, 6),
    (:cut_before_write, 1),
    (:cut_after_write, 1),
    (:on, 4),
    (:neighbour_on, 6),
  ]),
  gaps: [0, 10, 20, 30],
  max_fields: 2,
}

fn draw_plan(seed: Int) -> Scenario {
  var rng = random.stream(seed, 1)
  scenario.parse(design + draw_events(design, mix, 60, edit rng))
}

const networks = [
  Conditions {},
  Conditions { loss: 30, duplicates: 30, max_delay: 2 },
  Conditions { loss: 10, duplicates: 100, max_delay: 40 },
]

const patiences: List<u32> = [0, 10, 25, 150]

// Each patience comes with each kind of network, as the seed goes from 0 to 11. Returns the vehicle
// without a patience, the same one with it, and the patience.
fn draw_vehicles(seed: Int) -> (Vehicle, Vehicle, Int) {
  plan = draw_plan(seed)
  conditions = networks[seed % networks.size]
  patience = patiences[seed % patiences.size]
  plain = Vehicle.new(plan, conditions, seed, "plain")
  (plain, Vehicle.new(plan, conditions, seed, "patient", patience), patience)
}

// Returns each state that the network and the modules' records go through.
fn states_of(take car: Vehicle) -> List<(List<InFlight>, List<Map<Text, Record>?>)> {
  var states = List<(List<InFlight>, List<Map<Text, Record>?>)>()
  while car.step() {
    held = car.boards.map((_, fitted) => copy fitted.node()?.store.held)
    states.push((copy car.network.in_flight(), held))
  }

  states.dedup()
  states
}

test "a patience alters no message, no record and no byte of any flash" {
  set_time_limit(120s)
  (plain, patient, _) = draw_vehicles(each(0..24))
  expect states_of(plain) == states_of(patient)

  files = Fs.files.keys().filter_map(path => path.strip_prefix("plain/").map(rest => copy rest))
  expect not files.is_empty() and Fs.files.size == 2 * files.size
  for file in files {
    expect Fs.files["patient/{file}"] == Fs.files["plain/{file}"]
  }
}

// A slow, plain model of the rules. It watches a run that has no patience, looks at every module at
// the end of every millisecond, and writes the history that the run should have with one.
type Model {
  plan: Scenario,
  patience: Int,
  started: Map<Text, Int> = Map(),
  in_use: Map<Text, Map<Text, Text>> = Map(),
  history: List<Note> = [],
}

fn Model.revised(self, name: Text, values: Map<Text, Text>) -> List<RevisedField> {
  if not @in_use.has(name) { return [] }
  @plan.modules[name].fields.keys()
    .filter(field => values.get(field) != @in_use[name].get(field))
    .map(field => RevisedField { field, was: @in_use[name].get(field) })
}

fn Model.follow(edit self, note: Note) {
  var outcome = copy note.outcome
  match note.outcome {
    :powered_on | :replaced => @started[note.name] = note.time
    :rebuilt(rebuild, version) => {
      revised = @revised(note.name, rebuild.vote.fields)
      outcome = :rebuilt(VoteOutcome { ..rebuild, revised }, version)
    }
    :refused(action, :by_node(:is_blank)) if @in_use.has(note.name) =>
      outcome = :refused(action, :is_provisional)
    else => {}
  }

  if outcome is :powered_off | :lost_power(_) | :replaced | :rebuilt(_, _) {
    @in_use.swap_remove(note.name)
  }

  @history.push(Note { ..note, outcome })
}

fn count_votes(field_names: [Text], copies: [Backup]) -> Vote {
  outdated = copies.filter(a => copies.any(b => b.record.version > a.record.version))
  sources = copies.filter(backup => not outdated.has(backup))
  var fields = Map<Text, Text>()
  for field in field_names {
    votes = sources.filter_map(backup => copy backup.record.fields.get(field))
    for value in votes {
      if votes.count(vote => vote == value) > sources.size / 2 { fields[field] = value }
    }
  }

  Vote { sources, outdated, fields, undecided: field_names.filter(field => not fields.has(field)) }
}

// A module that's on and blank, with the answers that it has had.
data Blank { name: Text, answers: Map<Text, Record?>, right: Map<Text, Text> }

fn blank_modules(car: Vehicle) -> List<Blank> {
  car.boards.filter_map((name, fitted) => {
    running = try fitted.node()
    if running.own_record() is not none { return none }
    Blank { name, answers: running.offers, right: car.right_values[name] }
  })
}

fn Model.end_millisecond(edit self, time: Int, blank: Blank) {
  name = blank.name
  neighbours = @plan.modules[name].neighbours.keys()
  copies =
    neighbours.filter_map(holder => Backup { holder, record: try try blank.answers.get(holder) })
  if time < @started[name] + @patience or copies.size < neighbours.size.ceil_div(2) { return }

  vote = count_votes(@plan.modules[name].fields.keys(), copies)
  revised = @revised(name, vote.fields)
  if @in_use.has(name) and revised.is_empty() { return }
  @in_use[name] = vote.fields

  waiting_for = Set.of(neighbours.filter(neighbour => not blank.answers.has(neighbour)))
  wrong = vote.fields
    .map((field, value) => WrongValue { field, value, right_value: blank.right[field] })
    .filter(found => found.value != found.right_value)
  outcome = VoteOutcome { vote, revised, wrong }
  @history.push(Note { time, name, outcome: :provisional(outcome, waiting_for) })
}

fn Model.watch(edit self, edit car: Vehicle) {
  loop {
    time = car.now
    seen = car.history.size
    blanks = blank_modules(car)
    is_over = not car.step()
    for ending in time..(if is_over { time + @patience + 1 } else { car.now }) {
      for blank in blanks { @end_millisecond(ending, blank) }
    }

    if is_over { return }
    for note in car.history[seen..] { @follow(note) }
  }
}

test "provisional configurations come, change and end as in a plain model" {
  set_time_limit(120s)
  seed = each(0..60)
  var (plain, patient, patience) = draw_vehicles(seed)
  var model = Model { plan: draw_plan(seed), patience }
  model.watch(edit plain)
  while patient.step() {}
  expect patient.history == model.history
  for name, fitted in patient.boards { expect fitted.provisional() == model.in_use.get(name) }
}

// Returns the hard cases that a run with a patience meets.
fn cases_met(take car: Vehicle) -> List<Text> {
  while car.step() {}
  car.history.flat_map(note => match note.outcome {
    :provisional(outcome, _) => {
      var cases: List<Text> = outcome.revised.map(found => {
        if found.was is none {
          "gained"
        } else if outcome.vote.fields.has(found.field) {
          "changed"
        } else {
          "lost"
        }
      })

      if not outcome.vote.outdated.is_empty() { cases.push("too old") }
      cases
    }
    :rebuilt(outcome, _) if not outcome.revised.is_empty() => ["revised by the rebuild"]
    :refused(_, :is_provisional) => ["skipped"]
    else => []
  })
}

test "the drawn runs meet every kind of revision" {
  set_time_limit(120s)
  var met = Set<Text>()
  for seed in 0..60 {
    met.extend(cases_met(draw_vehicles(seed).1))
    io.remove_tree("plain")
    io.remove_tree("patient")
  }

  expect met
    == Set.of(["gained", "changed", "lost", "too old", "revised by the rebuild", "skipped"])
}
