// Random runs of the whole command, and the hard cases that they have to meet to be worth checking.
import random
import server/scenarios { CommandResult }
import ../drawn_events { Mix, draw_events, weighted }
import ../main { perfect_network, run_tool, with_tool }
import ./vehicles { four_modules }

pub const plain_seeds = 100
pub const versioned_seeds = 60
pub const patient_seeds = 40

// No two events share a time, which the plain models rely on.
const mix = Mix {
  names: ["a", "a", "b", "d"],
  incidents: weighted([
    (:set, 9),
    (:damage_copy, 6),
    (:replace, 6),
    (:off, 1),
    (:cut_before_write, 1),
    (:cut_after_write, 4),
    (:on, 9),
  ]),
  gaps: List.filled_by(40, gap => gap + 1),
  max_fields: 2,
}

// Every other run has a network that loses and delays messages.
pub fn network_for(seed: Int) -> Text {
  if seed % 2 == 0 { perfect_network } else { "--loss 30 --seed {seed}" }
}

pub fn patience_for(seed: Int) -> Int { [0, 15, 60][seed % 3] }

pub fn plain_scenario(seed: Int) -> Text {
  var rng = random.new(seed)
  four_modules + draw_events(four_modules, mix, 1 + seed / 2, edit rng)
}

// Most of the changes give their version.
pub fn versioned_scenario(seed: Int) -> Text {
  var rng = random.new(seed)
  versioned = Mix { ..mix, versioned_share: 0.75 }
  four_modules + draw_events(four_modules, versioned, 10 + seed / 2, edit rng)
}

// d starts off, and so holds up a's rebuilds.
pub fn patient_scenario(seed: Int) -> Text {
  var rng = random.new(seed)
  four_modules + "at 0 off d\n" + draw_events(four_modules, mix, 5 + seed, edit rng)
}

// Returns the phrases that no run's report has.
fn missing_from(runs: [CommandResult], phrases: [Text]) -> List<Text> {
  phrases.filter(phrase => not runs.any(run => run.stdout.contains(phrase)))
}

test "the plain runs meet wrong values that stay, and ones that are put right" with scenarios {
  run_as_written()
  set_time_limit(120s)
  with_tool(() => {
    runs = List.filled_by(plain_seeds, seed => run_tool(plain_scenario(seed), network_for(seed)))
    expect runs.any(run => run.exit_code == 0 and run.stdout.contains("should be"))
    expect missing_from(runs, [
      "(wrong: ",
      "(undecided: ",
      "(2 of 3)",
      "too old: ",
      "drew on: nothing",
      "just before storing",
      "just after storing",
      "wasn't changed, since it's off",
      "wasn't changed, since it's blank",
      "waiting for ",
    ]) == []
  })
}

test "the runs that give versions meet skips, cuts and later generations" with scenarios {
  run_as_written()
  set_time_limit(120s)
  with_tool(() => {
    runs =
      List.filled_by(versioned_seeds, seed => run_tool(versioned_scenario(seed), network_for(seed)))
    expect runs.any(run => run.exit_code == 0 and run.stdout.contains("changed to version 4."))
    expect missing_from(runs, [
      "Skipped: ",
      "since it's already at version",
      "wasn't changed, since it's off",
      "wasn't changed, since it's blank",
      "just before storing",
      "just after storing",
      "rebuilt its configuration, as version 5.1",
      "should be",
    ]) == []
  })
}

test "the runs with a patience meet provisional configurations, to the end" with scenarios {
  run_as_written()
  set_time_limit(120s)
  with_tool(() => {
    runs = List.filled_by(patient_seeds, seed => {
      run_tool(patient_scenario(seed), "{network_for(seed)} --patience {patience_for(seed)}")
    })

    expect missing_from(runs, [
      "is running on a provisional",
      "since its configuration is provisional",
      "revised: ",
      "(had no value)",
      ") (waiting for ",
    ]) == []
  })
}
