// Harms the flash of a module that's off, partway through a random run. The run has to stop just if
// that took anything from the module, and until then go as it would have gone without the harm.
import io
import random
import system { FakeDisk, FakeLog }
import ./flash_log
import ./network { Conditions }
import ./random_events
import ./records { Record }
import ./report
import ./scenario { Scenario }
import ./vehicle { Vehicle }

with Fs, Disk, FileInfo, FileControl = FakeDisk.new(), Log = FakeLog.new()

const design = "module a x=0\nmodule b y=0\nmodule c y=0\nlink a b c\nlink b c\n"

type Harm = cut_short | bit_flipped | file_removed | folder_removed | rolled_back

// The contents of a flash memory's folder, by name.
type Files = Map<Text, List<u8>>

fn files_in(folder: Path) -> Files {
  Map.of(io.list_names(folder), name => (name, io.read("{folder}/{name}")))
}

fn put_files(folder: Path, files: Files) {
  io.remove_tree(folder)
  if not files.is_empty() { io.make_folders(folder) }
  for name, contents in files { io.save("{folder}/{name}", contents) }
}

// `states` has each state that the part's flash has been in, and ends with the current one.
fn harmed(states: [Files], harm: Harm, edit rng: random.Rng) -> Files {
  var files = copy states[states.size - 1]
  name = copy files.key_at(rng.below(files.size))
  at = rng.below(min(files[name].size, 400) + 1)  // Further on, there's mostly unused space.
  match harm {
    :cut_short => files[name].truncate(at)
    :bit_flipped => if at < files[name].size { files[name][at] ^= 1 }
    :file_removed => files.swap_remove(name)
    :folder_removed => files.clear()
    :rolled_back => files = states[max(states.size - rng.between(2, 3), 0)]
  }

  files
}

// Returns none if the log can't be opened.
fn records_in(files: Files) -> Map<Text, Record>? {
  put_files("probe", files)
  (_, store) = flash_log.open("probe") catch _ { return none }
  store.held
}

// a is off at 1000 ms, if not before, and may be blank then. What reads its flash next varies too.
fn draw_plan(edit rng: random.Rng) -> Scenario {
  next = ["on", "on", "replace", "off"][rng.below(4)]
  first = if rng.chance(0.25) { "at 1000 replace a\n" } else { "" }
  plan = scenario.parse("{design}{first}at 1000 off a\nat 1001 {next} a\nat 1100 set a x=last")
  Scenario { ..plan, events: plan.events + random_events.generate(plan, 20, 40, edit rng) }
}

// Returns the report, or why there's none.
fn finish_beside(edit car: Vehicle, edit intact: Vehicle) -> Text {
  while car.step() catch e { return "{e}" } {
    expect intact.step() and car.history == intact.history
    for name, fitted in car.boards {
      expect fitted.node()?.store == intact.boards[name].node()?.store
    }
  }

  report.conclude(car).text catch e { "{e}" }
}

test "no module runs on less than it stored, and no run stops for a loss that wasn't one" {
  set_time_limit(120s)
  harm = each(Harm.all)
  seed = each(0..24)
  var rng = random.new(seed)
  plan = draw_plan(edit rng)
  conditions = Conditions { loss: 10, duplicates: 10, max_delay: 20 }
  var car = Vehicle.new(plan, conditions, seed, "car")
  var intact = Vehicle.new(plan, conditions, seed, "intact")

  harm_from = rng.below(1000)
  var states: List<Files> = [files_in("car/0")]
  while car.boards["a"].is_on() or car.now < harm_from {
    generation = car.boards["a"].part.generation
    expect car.step() and intact.step()
    if car.boards["a"].part.generation != generation { states.clear() }
    states.push_unique(files_in("car/0"))
  }

  stored = records_in(files_in("car/0")) else panic("it hasn't been harmed yet")
  files = harmed(states, harm, edit rng)
  left = records_in(files)
  put_files("car/0", files)

  outcome = finish_beside(edit car, edit intact)
  if left == stored {
    expect outcome == report.conclude(intact).text
  } else if stored.is_empty() {
    expect outcome.starts_with("the journal is damaged")
  } else {
    expect outcome == "the flash memory of a has lost what it stored"
  }
}
