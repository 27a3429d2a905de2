import cli
import io
import random
import sockets
import tasks
import ./network { Conditions, LossPercent, Percent }
import ./random_events
import ./report { Report }
import ./scenario { Scenario }
import ./vehicle { Vehicle }

// Simulates vehicle modules that back up each other's configuration, and reports each rebuild.
data Options {
  scenario: cli.FileOrDash,
  loss: LossPercent = 10,    // the percentage of messages that are lost
  duplicates: Percent = 10,  // the percentage of the rest that arrive twice
  delay: u32 = 20,           // the longest that a message takes, in milliseconds
  random: u32 = 0,           // add N random changes, power cuts, damaged copies and replacements
  seed: Int = 1,             // the same seed gives the same run
  // let a blank module run on a provisional configuration after this many milliseconds
  patience: u32?,
}

Options is cli.Cli {
  scenario as "SCENARIO",
  loss as "--loss PERCENT",
  duplicates as "--duplicates PERCENT",
  delay as "--delay MS",
  patience as "--patience MS"
}

data NotText {}

NotText is Shown {
  fn text(self) -> LogLine { "the scenario isn't UTF-8" }
}

data Interrupted {}

Interrupted is Shown {
  fn text(self) -> LogLine { "the run was interrupted" }
}

fn read_scenario(file: cli.FileOrDash) -> Scenario {
  contents = io.reader_or_stdin(file.path()).read_all()
  scenario.parse(contents.utf8() else fail NotText {})
}

fn run_scenario(written: Scenario, options: Options) -> Report {
  // At this pace some incidents are over before the next begins, and others aren't.
  mean_gap = 5 * Int(options.delay) + 50
  var rng = random.stream(options.seed, 1)
  incidents = random_events.generate(written, options.random, mean_gap, edit rng)
  plan = Scenario { ..written, events: written.events + incidents }

  conditions = Conditions {
    loss: options.loss,
    duplicates: options.duplicates,
    max_delay: options.delay,
  }

  io.with_temp_folder(folder => {
    var car = Vehicle.new(plan, conditions, options.seed, folder, options.patience)
    while car.step() {
      if not tasks.yield_now() { fail Interrupted {} }
    }

    report.conclude(car)
  })
}

fn run_and_report(plan: Scenario, options: Options) -> u8 {
  claim if result == 0 {
    any report.conclude(_) returned outcome { outcome.is_all_right }
  }

  outcome = run_scenario(plan, options) catch e {
    // A signal can make any file operation fail, which isn't the disk's fault.
    if tasks.is_canceled() { return io.report(3, "peer-backup: {Interrupted {}}") }
    return io.report(3, "peer-backup: {e}")
  }

  io.write_stdout(outcome.text) catch e {
    return io.report(3, "peer-backup: the report was lost: {e}")
  }

  if outcome.is_all_right { 0 } else { 1 }
}

fn main() -> u8 {
  options = cli.read<Options>("peer-backup") catch e { return cli.report(e) }
  plan = read_scenario(options.scenario) catch e { return io.report(2, "peer-backup: {e}") }

  // Catching these signals gives the run a chance to remove its temporary folder.
  (exit_code, signal) =
    sockets.until_signal([:int, :term, :hup], 5s, () => run_and_report(plan, options))
  if signal is some(received) { Signals.exit_with_signal(received) }
  exit_code
}
