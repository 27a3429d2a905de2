// A module's flash memory, as a write-ahead log in a folder of its own.
import bytes
import error
import server/wal
import ./records { Record }
import ./storage { Entry, Flash, Store }

// The whole log is read at each power-on, so it's kept short.
const checkpoint_bytes = 16 * 1024

// Dropping this closes the log.
pub type FlashLog { log: wal.BlockingLog }

// Opens the log in `folder`, or starts an empty one, and returns it with the records that it holds.
pub fn open(folder: Path) -> (FlashLog, Store) {
  var entries = List<Entry>()
  var log = wal.open_blocking(folder, "records", saved => {
    entries.push(bytes.try_decode<Entry>(saved) else return false)
    true
  })

  // What was just read may not be durable then, and a module acknowledges whatever it holds.
  if not log.is_ok() {
    fail error.other("there's no room to recover a module's log")
  }

  log.set_checkpoint_size(checkpoint_bytes)
  (FlashLog { log }, Store.recover(entries))
}

pub FlashLog is Flash {
  fn write(edit self, entry: Entry) {
    claim if succeeds { wal.BlockingLog.append(_, bytes.encode(entry)) returned _ }

    @log.append(bytes.encode(entry))
  }

  fn compact(edit self, held: Map<Text, Record>) {
    @log.checkpoint_if_due(put => {
      for owner, record in held { put(bytes.encode(Entry { owner, record })) }
    })
  }
}
