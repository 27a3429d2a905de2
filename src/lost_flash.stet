// Checks that a flash memory gives back all that its part stored. The log itself can't tell a lost
// write from one that was cut short, or a removed folder from a new one.
import system
import ./flash_log { FlashLog }
import ./storage { Store }

pub data LostFlash { name: Text }

pub LostFlash is Shown {
  fn text(self) -> LogLine {
    "the flash memory of {system.unquoted_line(@name)} has lost what it stored"
  }
}

// Opens the flash of the module `name`, and fails if it has less than `stored`.
pub fn open_checked(name: Text, folder: Path, stored: Store) -> (FlashLog, Store) {
  (log, found) = flash_log.open(folder) catch e {
    if e.cause is :damaged and not stored.held.is_empty() { fail LostFlash { name } }
    fail e
  }

  if not found.has_all_of(stored) { fail LostFlash { name } }
  (log, found)
}
