// One module for proofs: the real Node, on a model of its flash memory. The command doesn't use it.
// What's proved here holds for a real module if its flash does nothing that ModelFlash can't.
import error
import ./node { Body, Message, Node, Part }
import ./records { Record, Version }
import ./storage { Entry, Flash, Store }
import ./voting { Vote }

// What the flash does during one step.
pub type FlashChoice = appends | appends_and_compacts | fails_before_writing | fails_after_writing

type ModelFlash { entries: List<Entry>, choice: FlashChoice }

ModelFlash is Flash {
  fn write(edit self, entry: Entry) {
    if @choice != :fails_before_writing { @entries.push(entry) }
    if @choice is :fails_before_writing | :fails_after_writing {
      fail error.other("the flash has failed")
    }
  }

  fn compact(edit self, held: Map<Text, Record>) {
    if @choice == :appends_and_compacts {
      @entries = held.map((owner, record) => Entry { owner, record })
    }
  }
}

// A step whose write fails returns none, and the module carries on. A power cut in the middle of
// an update is such a step, followed by a power cycle.
pub type Module { pub readonly node: Node, pub readonly saved: List<Entry> }
  // The flash is never behind what's held.
  claim every owner, record in @node.store.held {
    any entry in @saved {
      entry.owner == owner and entry.record.version >= record.version
    }
  }

  claim if @node.store.held.get(@node.part.name) is some(own) {
    if not @node.part.neighbours.has(@node.part.name) {
      storage.is_last_of_its_version(@saved, @node.part.name, own)
    }
  }

pub fn Module.new(take part: Part, take saved: List<Entry>) -> Module {
  Module { node: Node.start(part, Store.recover(saved)), saved }
}

pub fn Module.power_cycle(edit self) {
  claim @node.store.is_not_behind(old @node.store)

  // Its own record only comes back different if a write of a newer one was cut short.
  claim if (old @node).store.held.get(@node.part.name) is some(own) {
    @node.part.neighbours.has(@node.part.name)
      or @node.store.held.get(@node.part.name) == own
      or @node.store.has_newer_than(@node.part.name, own.version)
  }

  self = Module.new(@node.part, @saved)
}

pub fn Module.receive(edit self, message: Message, choice: FlashChoice) -> Body? {
  claim @node.store.is_not_behind(old @node.store)

  // What's acknowledged is in the flash by then.
  claim if result is some(:ack(version)) {
    any entry in @saved {
      entry.owner == message.from and entry.record.version >= version
    }
  }

  var flash = ModelFlash { entries: @saved, choice }
  reply = with Flash = edit flash { @node.receive(message) } catch _ { none }
  @saved = flash.entries
  reply
}

pub fn Module.change(edit self, values: Map<Text, Text>, version: Version?, choice: FlashChoice) {
  claim @node.store.is_not_behind(old @node.store)

  var flash = ModelFlash { entries: @saved, choice }
  _ = with Flash = edit flash { @node.change(values, version) } catch _ { none }
  @saved = flash.entries
}

pub fn Module.rebuild_if_ready(edit self, choice: FlashChoice) -> Vote? {
  claim @node.store.is_not_behind(old @node.store)

  var flash = ModelFlash { entries: @saved, choice }
  rebuild = with Flash = edit flash { @node.rebuild_if_ready() } catch _ { none }
  @saved = flash.entries
  rebuild
}
