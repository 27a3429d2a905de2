// A module's flash memory, as a write-ahead log in a folder of its own.
import bytes
import error
import system
import server/wal
import ./records { Record }
import ./storage { Entry, Flash, Store }

// The whole log is read at each power-on, so it's kept short.
const checkpoint_bytes = 16 * 1024

// Dropping this closes the log.
pub type FlashLog { log: wal.BlockingLog }

// Opens the log in `folder`, or starts an empty one, and returns it with the records that it holds.
pub fn open(folder: Path) -> (FlashLog, Store) {
  claim if succeeds { last wal.BlockingLog.is_ok returned true }
  claim if succeeds {
    last Store.recover returned store and identical(result.1, store)
  }

  // However long the log is, the module starts with nothing older than any entry that was read.
  claim if succeeds {
    any replay_log(_, replayed) returned _ {
      every entry in replayed { result.1.has_at_least(entry.owner, entry.record.version) }
    }
  }

  // Nor is a repair left out, which has the version of the entry that it repairs.
  claim before Store.recover(recovered) {
    any replay_log(_, replayed) returned _ { identical(recovered, replayed) }
  }

  var entries = List<Entry>()
  var log = replay_log(folder, edit entries)

  // What was just read may not be durable then, and a module acknowledges whatever it holds.
  if not log.is_ok() {
    fail error.other("there's no room to recover a module's log")
  }

  log.set_checkpoint_size(checkpoint_bytes)
  (FlashLog { log }, Store.recover(entries))
}

// The log warns when it has to start empty, which is no news for a new part.
data NoLog {}

NoLog is Log {
  forward is_enabled
  fn line(self, _line: LogLine) {}
  fn record(self, _record: system.LogRecord) {}
}

// Starts the log of a new part, with `entries` in it. `folder` mustn't exist yet.
pub fn create(folder: Path, entries: [Entry]) {
  with Log = NoLog {} {
    (log, _) = open(folder)
    with Flash = take log {
      for entry in entries { Flash.write(entry) }
    }
  }
}

// Opens the log, and adds what it holds to `entries`. The claims of `open` start from what this
// leaves there, since they can't follow the closure's calls, so it should do nothing else.
fn replay_log(folder: Path, edit entries: List<Entry>) -> wal.BlockingLog {
  wal.open_blocking(folder, "records", saved => {
    // No entry is skipped: one that can't be read makes the log fail to open.
    claim result == (bytes.try_decode<Entry>(saved) is not none)
    claim if bytes.try_decode<Entry>(saved) is some(entry) { entries == old entries + [entry] }

    entries.push(bytes.try_decode<Entry>(saved) else return false)
    true
  })
}

pub FlashLog is Flash {
  fn write(edit self, entry: Entry) {
    claim if succeeds { wal.BlockingLog.append(_, bytes.encode(entry)) returned _ }

    @log.append(bytes.encode(entry))
  }

  fn compact(edit self, held: Map<Text, Record>) {
    claim never uses files except [wal.BlockingLog.checkpoint_if_due]
    claim before write_checkpoint(saved, _) { identical(saved, held) }

    @log.checkpoint_if_due(put => {
      claim write_checkpoint returned _

      write_checkpoint(held, put)
    })
  }
}

// A checkpoint replaces all that was written, so it has each held record, and nothing else.
fn write_checkpoint(held: Map<Text, Record>, put: fn([u8])) {
  claim every owner, record in held {
    put_in_checkpoint(bytes.encode(Entry { owner, record })) returned _
  }

  claim before put_in_checkpoint(saved, _) {
    any owner, record in held { saved == bytes.encode(Entry { owner, record }) }
  }

  for owner, record in held {
    put_in_checkpoint(bytes.encode(Entry { owner, record }), put)
  }
}

// Claims can name this function's calls, and can't name those of `put`.
fn put_in_checkpoint(saved: [u8], put: fn([u8])) { put(saved) }
