// One module's hardware: its power, its flash memory, and the node that runs while it's on.
import io
import system
import ./flash_log { FlashLog }
import ./node { Body, Message, Node, Part }
import ./records { Record, Version }
import ./storage { Entry, Flash }
import ./voting { Rebuild }

pub type Board { pub readonly part: Part, folder: Path, running: Running? = none }

// Powering off drops this, and so all that isn't in the folder.
type Running { node: Node, flash: FlashLog }

// The log warns when it has to start empty, which is no news for a new part.
data NoLog {}

NoLog is Log {
  forward is_enabled
  fn line(self, _line: LogLine) {}
  fn record(self, _record: system.LogRecord) {}
}

fn program_flash(folder: Path, entries: [Entry]) {
  with Log = NoLog {} {
    (log, _) = flash_log.open(folder)
    with Flash = take log {
      for entry in entries { Flash.write(entry) }
    }
  }
}

// Makes a board that's off, with `entries` in its flash. `folder` mustn't exist yet.
pub fn Board.new(take part: Part, take folder: Path, entries: [Entry]) -> Board {
  program_flash(folder, entries)
  Board { part, folder }
}

// Returns none while the board is off.
pub fn Board.node(self) -> read Node? { @running?.node }

// Returns the module's own configuration, even if it's off, or none if it's blank.
pub fn Board.own_record(self) -> Record? {
  if @node() is some(running) { return running.own_record() }
  (_, store) = flash_log.open(@folder)
  store.held.get(@part.name)
}

pub fn Board.is_on(self) -> Bool { @running is not none }

pub fn Board.power_on(edit self) {
  if @is_on() { return }
  (flash, store) = flash_log.open(@folder)
  @running = Running { node: Node.start(@part, store), flash }
}

pub fn Board.power_off(edit self) { @running = none }

// Swaps the part for a blank one, which is off.
pub fn Board.replace(edit self) {
  @power_off()
  io.remove_tree(@folder)
  @part.generation += 1
  program_flash(@folder, [])
}

// Returns the new version, or none if the board is off or blank.
pub fn Board.change(edit self, values: Map<Text, Text>) -> Version? {
  edit running = @running else return none
  with Flash = edit running.flash { running.node.change(values) }
}

pub data Reaction { reply: Body? = none, rebuild: Rebuild? = none }

pub fn Board.receive(edit self, message: Message) -> Reaction {
  edit running = @running else return Reaction {}
  with Flash = edit running.flash {
    reply = running.node.receive(message)
    Reaction { reply, rebuild: running.node.rebuild_if_ready() }
  }
}
