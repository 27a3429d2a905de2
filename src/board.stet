// One module's hardware: its power, its flash memory, and the node that runs while it's on.
import io
import ./flash_log
import ./lost_flash
import ./node { Body, Message, Node, Part }
import ./powered_flash { PoweredFlash }
import ./provisional { Provisional }
import ./records { Record, Version }
import ./repairs { find_repair }
import ./revisions { Adoption }
import ./scenario { CutPoint }
import ./storage { Entry, Flash, Store }

pub type Board { pub readonly part: Part, folder: Path, power: Power }
  claim if @power is :on(on) { identical(on.node.part, @part) }

  // Whatever happens to its flash, a part never has less than it had stored.
  claim every method {
    @part.generation > old @part.generation or @stored().is_not_behind((old self).stored())
  }

spec fn Board.stored(self) -> Store {
  match @power {
    :on(running) => running.node.store
    :off(stored) => stored
  }
}

// While a board is off, `stored` is what its part had stored, to check what's read back.
type Power = on(Running) | off(stored: Store)

// Powering off drops this, and so all that isn't in the folder.
type Running { node: Node, flash: PoweredFlash, provisional: Provisional }

// Makes a board that's off, with `entries` in its flash. `folder` mustn't exist yet.
pub fn Board.new(take part: Part, take folder: Path, entries: [Entry]) -> Board {
  flash_log.create(folder, entries)
  Board { part, folder, power: :off(Store.recover(entries)) }
}

fn Board.running(self) -> read Running? {
  if @power is :on(running) { running } else { none }
}

// Returns none while the board is off.
pub fn Board.node(self) -> read Node? { @running()?.node }

// Returns the board's record of `owner`, which is read from its flash if it's off.
pub fn Board.held(self, owner: Text) -> Record? {
  // It's never older than the one that was stored.
  claim if succeeds and @stored().held.get(owner) is some(stored) {
    result is some(found) and (found == stored or found.version > stored.version)
  }

  match @power {
    :on(running) => running.node.store.held.get(owner)
    :off(stored) => lost_flash.open_checked(@part.name, @folder, stored).1.held.get(owner)
  }
}

pub fn Board.is_on(self) -> Bool { @power is :on(_) }

// Returns the values of the provisional configuration that the board is running on, if any.
pub fn Board.provisional(self) -> read Map<Text, Text>? { @running()?.provisional.values }

pub fn Board.power_on(edit self, now: Int) {
  claim before flash_log.open(folder) { identical(folder, old @folder) }
  claim before Node.start(part, store) {
    identical(part, old @part)
      and any flash_log.open(_) returned opened { identical(store, opened.1) }
  }

  // The wait starts again, with no provisional configuration.
  claim if succeeds and old @power is :off(_) {
    @power is :on(started)
      and started.provisional.since == now
      and started.provisional.values is none
  }

  // It runs on each record that it had stored, or a newer one. So no repair is undone either.
  claim if succeeds {
    @power is :on(started) and every owner, record in (old self).stored().held {
      started.node.store.held.get(owner) == record
        or started.node.store.has_newer_than(owner, record.version)
    }
  }

  :off(stored) = @power else return
  (log, store) = lost_flash.open_checked(@part.name, @folder, stored)
  @power = :on(Running {
    node: Node.start(@part, store),
    flash: PoweredFlash.new(log),
    provisional: Provisional.new(now),
  })
}

pub fn Board.power_off(edit self) {
  claim @power is :off(_) and identical(@stored(), (old self).stored())

  // The store is moved out of the node, since it may be large.
  @power = match replace(edit @power, :off(Store.empty())) {
    :on(running) => :off(running.node.store)
    :off(stored) => :off(stored)
  }
}

// Swaps the part for a blank one, which is off. A change may have taken the old part's record into
// a later generation than its own, and the new part's versions have to be above that too.
pub fn Board.replace(edit self) {
  claim if succeeds {
    @part.generation > old @part.generation and @power is :off(_)
  }

  claim identical(@part, Part { ..old @part, generation: @part.generation })
  claim if succeeds {
    any Board.held(fitted, owner) returned own {
      identical(fitted, old self)
        and owner == @part.name
        and if own is some(record) { @part.generation > record.version.generation }
    }
  }

  last_issued = @held(@part.name)?.version else @part.first_version()
  @power_off()
  io.remove_tree(@folder)
  @part.generation = max(@part.generation, last_issued.generation) + 1
  @power = :off(Store.empty())
  flash_log.create(@folder, [])
}

// Makes the power fail at the next write, or with none, calls that off. The board has to be on.
pub fn Board.plan_cut(edit self, point: CutPoint?) {
  :on(running) = edit @power else panic("the board is on")
  running.flash.planned_cut = point
}

pub fn Board.has_planned_cut(self) -> Bool { @running()?.flash.planned_cut is not none }

// Takes a provisional configuration if one is due, or brings it up to date with the answers so far.
// If that changes what the board is running on, it returns the vote and the fields that it revised.
pub fn Board.vote_provisionally(edit self, now: Int, patience: u32) -> Adoption? uses nothing {
  // Only the provisional configuration changes, and so nothing that the node stores or sends.
  claim identical(self, Board { ..old self, power: @power })
  claim if old @power is :on(earlier) {
    @power is :on(later)
      and identical(later, Running { ..earlier, provisional: later.provisional })
      and later.provisional.since == earlier.provisional.since
  } else {
    identical(@power, old @power)
  }

  // It's just what the node votes for, once the patience is over and not before.
  claim if old @power is :on(earlier) and @power is :on(later) {
    if now >= earlier.provisional.since + patience
        and earlier.node.provisional_vote() is some(vote) {
      later.provisional.values == vote.fields
    } else {
      later.provisional.values == earlier.provisional.values
    }
  }

  // Each change is returned for the report, and nothing else is.
  claim (result is none)
    == (@running()?.provisional.values == (old self).running()?.provisional.values)
  claim if result is some(adopted) { @running()?.provisional.values == adopted.vote.fields }

  :on(running) = edit @power else return none
  running.provisional.update(running.node, now, patience)
}

// What came of an input. If the power failed meanwhile, this has just what reached the flash.
pub data Reaction {
  reply: Body? = none,
  new_version: Version? = none,
  repaired: Version? = none,  // that of the module's copy of the sender
  rebuild: Adoption? = none,
  cut: CutPoint? = none,
}

pub type Input = change(values: Map<Text, Text>, version: Version?) | message(read Message)

// A board that's off does nothing.
pub fn Board.react(edit self, input: Input) -> Reaction {
  // A reply is always the node's own, and none gets out once the power has failed.
  claim if succeeds and result.reply is some(body) {
    @power is :on(_) and any Node.receive(_, _) returned reply { reply == body }
  }

  // A change that's stored has just the version that it gives.
  claim if succeeds and input is :change(_, some(given)) and result.new_version is some(issued) {
    issued == given
  }

  claim before Flash.write(entry) {
    if input is :change(_, some(given)) { entry.record.version == given }
  }

  // One that gives a version above the module's own is stored, unless the power fails.
  claim if succeeds and input is :change(_, some(given)) and old @power is :on(earlier) {
    if earlier.node.own_record() is some(own) and own.version < given {
      result.new_version == given or result.cut is not none
    }
  }

  // No rebuild goes unreported, even if the power fails just after it's saved.
  claim if succeeds {
    every Node.rebuild_if_ready(_) returned rebuild { result.rebuild?.vote == rebuild }
  }

  // No input alters a provisional configuration, except that a rebuild or a cut ends it.
  claim if succeeds {
    if result.rebuild is none and result.cut is none {
      @running()?.provisional.values == (old self).running()?.provisional.values
    } else {
      @running()?.provisional.values is none
    }
  }

  :on(running) = edit @power else return Reaction {}
  var reaction = Reaction {}
  with Flash = edit running.flash {
    run_node(edit running.node, edit running.provisional, input, edit reaction)
  } catch e {
    if running.flash.cut is none { fail e }
  }

  if running.flash.cut is some(point) {
    reaction.reply = none
    reaction.cut = point
    @power_off()
  }

  reaction
}

fn run_node(edit node: Node, edit provisional: Provisional, input: Input, edit reaction: Reaction) {
  match input {
    :change(values, version) => reaction.new_version = node.change(values, version)
    :message(message) => {
      // A repair has to be found while the damaged copy is still there. The node may ignore the
      // message, so it only counts once it's acknowledged, which means that it's stored.
      repair = find_repair(node, message)
      reaction.reply = node.receive(message)
      if reaction.reply is some(:ack(_)) { reaction.repaired = repair }

      if node.rebuild_if_ready() is some(vote) { reaction.rebuild = provisional.end(node, vote) }
    }
  }
}
