// Proves the rules that span modules. The command doesn't use it.
//
// A Link is any two neighbours in a vehicle of any size: an owner, and a holder of its copy. Its
// methods are all that can happen to them, and its claims hold after any sequence of those. Their
// other neighbours may send them anything at all.
import ./module_model { FlashChoice, Module }
import ./node { Body, Message, Part }
import ./records { Record, Version }
import ./storage { Entry }
import ./voting { Vote }

// No message ever leaves `to_owner` or `to_holder`, and any of them may arrive at any time, so each
// may be lost, duplicated or delayed. A module that's off is one that takes no steps.
pub type Link {
  pub readonly owner: Module,
  pub readonly holder: Module,
  pub readonly to_owner: List<Body> = [],
  pub readonly to_holder: List<Body> = [],
  pub readonly acknowledged: List<Version> = [],  // by the part that's the holder now
  pub readonly inherited: List<Version> = [],     // acknowledged by the holder's predecessors
  pub readonly promised: List<Version> = [],      // `acknowledged`, when the owner was replaced
}
  // Rule 1 of NOTES.md: the holder never goes back on an acknowledgment.
  claim every version in @acknowledged { @holder.node.store.has_at_least(@name(), version) }

  // Nor does its replacement, once that has a copy at all.
  claim if @holder.node.store.held.get(@name()) is some(record) {
    every version in @inherited { record.version >= version }
  }

  // The owner never sends two different records under one version.
  claim every a in @to_holder {
    every b in @to_holder { agree(a.senders_record(), b.senders_record()) }
  }

  // The rest are what makes those true.
  claim every body in @to_holder {
    agree(body.senders_record(), @owner.node.store.held.get(@name()))
  }
  claim @is_wired()
  claim @owner_is_not_below_its_generation()
  claim @all_copies_were_issued()
  claim every body in @to_owner { is_current_or_old(body, @holder, @owner) }
  claim every body in @to_holder { is_current_or_old(body, @owner, @holder) }
  claim every version in @inherited { @first_copy_will_reach(version) }
  claim every version in @promised { @vote_will_reach(version) }

spec fn Link.name(self) -> Text { @owner.node.part.name }

spec fn agree(a: Record?, b: Record?) -> Bool {
  if a is some(first) and b is some(second) and first.version == second.version { first == second }
}

spec fn Link.is_wired(self) -> Bool { are_linked(@owner.node.part, @holder.node.part) }

pub spec fn are_linked(a: Part, b: Part) -> Bool {
  a.neighbours.has(b.name)
    and b.neighbours.has(a.name)
    and not a.neighbours.has(a.name)
    and not b.neighbours.has(b.name)
}

// Says whether the owner has reached this version, so that all it issues from now on is higher.
spec fn has_reached(owner: Module, version: Version) -> Bool {
  version.generation < owner.node.part.generation
    or owner.node.store.has_at_least(owner.node.part.name, version)
}

spec fn Link.owner_is_not_below_its_generation(self) -> Bool {
  generation = @owner.node.part.generation
  (every entry in @owner.saved {
    if entry.owner == @name() { entry.record.version.generation >= generation }
  })
    and if @owner.node.store.held.get(@name()) is some(own) { own.version.generation >= generation }
}

spec fn Link.all_copies_were_issued(self) -> Bool {
  (every body in @to_holder {
    if body.senders_record() is some(record) { has_reached(@owner, record.version) }
  })
    and (every entry in @holder.saved {
      if entry.owner == @name() { has_reached(@owner, entry.record.version) }
    })
    and (every body in @to_owner {
      if body is :offer(offer) and offer.backup is some(record) {
        has_reached(@owner, record.version)
      }
    })
    and if @owner.node.offers.get(@holder.node.part.name) is some(some(record)) {
      has_reached(@owner, record.version)
    }
}

// No message is from or for a part that has yet to be fitted.
spec fn is_current_or_old(body: Body, sender: Module, receiver: Module) -> Bool {
  match body {
    :request(generation) => generation <= sender.node.part.generation
    :offer(offer) => offer.generation <= receiver.node.part.generation
    :update(_) | :ack(_) => true
  }
}

// Says whether all that the holder could take its first copy from is at least this new.
spec fn Link.first_copy_will_reach(self, version: Version) -> Bool {
  has_reached(@owner, version)
    and (every entry in @holder.saved {
      if entry.owner == @name() { entry.record.version >= version }
    })
    and every body in @to_holder {
      if body is :offer(offer) and offer.generation == @holder.node.part.generation {
        if offer.own_record is some(record) { record.version >= version }
      }
    }
}

// Says whether all that could be the holder's vote in a rebuild is at least this new.
spec fn Link.vote_will_reach(self, version: Version) -> Bool {
  @holder.node.store.has_at_least(@name(), version)
    and (every body in @to_owner {
      if body is :offer(offer) and offer.generation == @owner.node.part.generation {
        offer.backup is some(record) and record.version >= version
      }
    })
    and if @owner.node.offers.get(@holder.node.part.name) is some(backup) {
      backup is some(record) and record.version >= version
    }
}

// Starts as a vehicle leaves the factory, where the owner's record is at its first version in both.
pub fn Link.new(owner: Part, owner_saved: [Entry], holder: Part, holder_saved: [Entry]) -> Link {
  proved require are_linked(owner, holder)
  proved require has_first_version(owner_saved, owner) and has_first_version(holder_saved, owner)

  Link { owner: Module.new(owner, owner_saved), holder: Module.new(holder, holder_saved) }
}

pub spec fn has_first_version(saved: [Entry], owner: Part) -> Bool {
  (any entry in saved { entry.owner == owner.name }) and every entry in saved {
    if entry.owner == owner.name { entry.record.version == owner.first_version() }
  }
}

pub fn Link.deliver_to_owner(edit self, index: Size, choice: FlashChoice) {
  body = @to_owner.get(index) else return
  message = Message { from: @holder.node.part.name, to: @owner.node.part.name, body }
  if @owner.receive(message, choice) is some(reply) { @to_holder.push(reply) }
}

pub fn Link.deliver_to_holder(edit self, index: Size, choice: FlashChoice) {
  body = @to_holder.get(index) else return
  message = Message { from: @owner.node.part.name, to: @holder.node.part.name, body }
  reply = @holder.receive(message, choice) else return
  if reply is :ack(version) { @acknowledged.push(version) }
  @to_owner.push(reply)
}

// These two deliver a message from any other module.
pub fn Link.tell_owner(edit self, message: Message, choice: FlashChoice) {
  if message.from != @holder.node.part.name { _ = @owner.receive(message, choice) }
}

pub fn Link.tell_holder(edit self, message: Message, choice: FlashChoice) {
  if message.from != @owner.node.part.name { _ = @holder.receive(message, choice) }
}

pub fn Link.send_from_owner(edit self) {
  @to_holder.append(unanswered(@owner, @holder.node.part.name))
}

pub fn Link.send_from_holder(edit self) {
  @to_owner.append(unanswered(@holder, @owner.node.part.name))
}

fn unanswered(sender: Module, to: Text) -> List<Body> {
  sender.node.unanswered().filter(message => message.to == to).map(message => message.body)
}

pub fn Link.change_owner(
  edit self,
  values: Map<Text, Text>,
  version: Version?,
  choice: FlashChoice,
) {
  @owner.change(values, version, choice)
}

pub fn Link.change_holder(
  edit self,
  values: Map<Text, Text>,
  version: Version?,
  choice: FlashChoice,
) {
  @holder.change(values, version, choice)
}

pub fn Link.rebuild_owner(edit self, choice: FlashChoice) -> Vote? {
  // Rule 5 of NOTES.md: it draws on a copy, and on none that's older than the holder had
  // acknowledged when the owner was replaced.
  claim if result is some(rebuild) {
    every version in @promised {
      not rebuild.sources.is_empty()
        and every backup in rebuild.sources { backup.record.version >= version }
    }
  }

  // The rebuilt record is newer than the holder's copy, and than the one that it offered.
  claim if result is some(rebuild) {
    @owner.node.store.held.get(@name()) is some(issued)
      and not @holder.node.store.has_at_least(@name(), issued.version)
      and every backup in rebuild.sources {
        if backup.holder == @holder.node.part.name { backup.record.version < issued.version }
      }
  }

  @owner.rebuild_if_ready(choice)
}

pub fn Link.rebuild_holder(edit self, choice: FlashChoice) { _ = @holder.rebuild_if_ready(choice) }

pub fn Link.power_cycle_owner(edit self) { @owner.power_cycle() }

pub fn Link.power_cycle_holder(edit self) { @holder.power_cycle() }

pub fn Link.replace_owner(edit self, generation: Int) {
  @owner = replacement(@owner, generation)
  @promised = @acknowledged
}

pub fn Link.replace_holder(edit self, generation: Int) {
  @holder = replacement(@holder, generation)
  @inherited.append(@acknowledged)
  @acknowledged = []
  @promised = []
}

// `Board.replace` claims both of these.
fn replacement(earlier: Module, generation: Int) -> Module {
  require generation > earlier.node.part.generation
  require if earlier.node.own_record() is some(own) { generation > own.version.generation }

  Module.new(Part { ..copy earlier.node.part, generation }, [])
}

// A copy is given damaged fields, as in a scenario, where its owner seems to send it again.
fn garbled_update(from: Module, to: Module, take fields: Map<Text, Text>) -> Message? {
  name = from.node.part.name
  version = try to.node.store.held.get(name)?.version
  Message { from: name, to: to.node.part.name, body: :update(Record { version, fields }) }
}

pub fn Link.damage_holder(edit self, take fields: Map<Text, Text>, choice: FlashChoice) {
  message = garbled_update(@owner, @holder, fields) else return
  reply = @holder.receive(message, choice) else return
  if reply is :ack(stored) { @acknowledged.push(stored) }
  @to_owner.push(reply)
}

// The owner keeps a copy of the holder too.
pub fn Link.damage_owner(edit self, take fields: Map<Text, Text>, choice: FlashChoice) {
  message = garbled_update(@holder, @owner, fields) else return
  if @owner.receive(message, choice) is some(reply) { @to_holder.push(reply) }
}
