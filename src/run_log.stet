// The wording of the log, which has each vote and each skipped version.
import logging
import system { LogField, LogRecord }
import ./history { Note, VoteOutcome }

// Most notes leave nothing in the log.
pub fn log_note(note: Note) {
  match note.outcome {
    :rebuilt(outcome, _) => log_vote(:info, "rebuilt", note, outcome)
    :provisional(outcome, _) => log_vote(:warn, "provisional", note, outcome)
    else => if note.skipped_version() is some(version) {
      log_line(:warn, "skipped", note, LogField.text("version", "{version}"))
    }
  }
}

fn log_vote(level: logging.Level, message: LogLine, note: Note, outcome: VoteOutcome) {
  sources = outcome.vote.sources.map(backup => "{backup.holder}@{backup.record.version}").join(" ")
  log_line(level, message, note, LogField.text("sources", sources))
  for field in outcome.vote.undecided {
    log_line(:warn, "undecided", note, LogField.text("field", field))
  }

  for found in outcome.wrong {
    log_line(:warn, "wrong", note, LogField.text("field", found.field))
  }
}

// `logging.log` would cut each value short at 1,000 bytes, and a gateway's sources take more.
fn log_line(level: logging.Level, message: LogLine, note: Note, detail: LogField) {
  fields = [LogField.text("module", note.name), LogField.number("at_ms", note.time), detail]
  Log.record(LogRecord(message, level, fields, max_text_bytes: Size.largest()))
}
