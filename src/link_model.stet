// Proves the rules that span modules. The command doesn't use it.
//
// A Link is any two neighbours in a vehicle of any size: an owner, and a holder of its copy. Its
// methods are all that can happen to them, and its claims hold after any sequence of those. Their
// other neighbours may send them anything at all.
import ./module_model { FlashChoice, Module }
import ./node { Body, Message, Part }
import ./records { Record, Version }
import ./storage { Entry }
import ./voting { Rebuild }

// No message ever leaves `to_owner` or `to_holder`, and any of them may arrive at any time, so each
// may be lost, duplicated or delayed. A module that's off is one that takes no steps.
pub type Link {
  pub readonly owner: Module,
  pub readonly holder: Module,
  pub readonly to_owner: List<Body> = [],
  pub readonly to_holder: List<Body> = [],
}
  claim @is_wired()
  claim @owner_keeps_its_generation()
  claim @all_copies_were_issued()

spec fn Link.name(self) -> Text { @owner.node.part.name }

spec fn Link.is_wired(self) -> Bool { are_linked(@owner.node.part, @holder.node.part) }

pub spec fn are_linked(a: Part, b: Part) -> Bool {
  a.neighbours.has(b.name)
    and b.neighbours.has(a.name)
    and not a.neighbours.has(a.name)
    and not b.neighbours.has(b.name)
}

// Says whether the owner has reached this version, so that all it issues from now on is higher.
spec fn has_reached(owner: Module, version: Version) -> Bool {
  version.generation < owner.node.part.generation
    or owner.node.store.has_at_least(owner.node.part.name, version)
}

spec fn Link.owner_keeps_its_generation(self) -> Bool {
  generation = @owner.node.part.generation
  (every entry in @owner.saved {
    if entry.owner == @name() { entry.record.version.generation == generation }
  })
    and if @owner.node.store.held.get(@name()) is some(own) { own.version.generation == generation }
}

spec fn Link.all_copies_were_issued(self) -> Bool {
  (every body in @to_holder {
    if body.senders_record() is some(record) { has_reached(@owner, record.version) }
  })
    and (every entry in @holder.saved {
      if entry.owner == @name() { has_reached(@owner, entry.record.version) }
    })
    and (every body in @to_owner {
      if body is :offer(offer) and offer.backup is some(record) {
        has_reached(@owner, record.version)
      }
    })
    and if @owner.node.offers.get(@holder.node.part.name) is some(some(record)) {
      has_reached(@owner, record.version)
    }
}

// Starts as a vehicle leaves the factory, where the owner's record is at its first version in both.
pub fn Link.new(owner: Part, owner_saved: [Entry], holder: Part, holder_saved: [Entry]) -> Link {
  proved require are_linked(owner, holder)
  proved require has_first_version(owner_saved, owner) and has_first_version(holder_saved, owner)

  Link { owner: Module.new(owner, owner_saved), holder: Module.new(holder, holder_saved) }
}

pub spec fn has_first_version(saved: [Entry], owner: Part) -> Bool {
  (any entry in saved { entry.owner == owner.name }) and every entry in saved {
    if entry.owner == owner.name { entry.record.version == owner.first_version() }
  }
}

pub fn Link.deliver_to_owner(edit self, index: Size, choice: FlashChoice) {
  body = @to_owner.get(index) else return
  message = Message { from: @holder.node.part.name, to: @owner.node.part.name, body }
  if @owner.receive(message, choice) is some(reply) { @to_holder.push(reply) }
}

pub fn Link.deliver_to_holder(edit self, index: Size, choice: FlashChoice) {
  body = @to_holder.get(index) else return
  message = Message { from: @owner.node.part.name, to: @holder.node.part.name, body }
  if @holder.receive(message, choice) is some(reply) { @to_owner.push(reply) }
}

// These two deliver a message from any other module.
pub fn Link.tell_owner(edit self, message: Message, choice: FlashChoice) {
  if message.from != @holder.node.part.name { _ = @owner.receive(message, choice) }
}

pub fn Link.tell_holder(edit self, message: Message, choice: FlashChoice) {
  if message.from != @owner.node.part.name { _ = @holder.receive(message, choice) }
}

pub fn Link.send_from_owner(edit self) {
  @to_holder.append(unanswered(@owner, @holder.node.part.name))
}

pub fn Link.send_from_holder(edit self) {
  @to_owner.append(unanswered(@holder, @owner.node.part.name))
}

fn unanswered(sender: Module, to: Text) -> List<Body> {
  sender.node.unanswered().filter(message => message.to == to).map(message => message.body)
}

pub fn Link.change_owner(edit self, values: Map<Text, Text>, choice: FlashChoice) {
  @owner.change(values, choice)
}

pub fn Link.change_holder(edit self, values: Map<Text, Text>, choice: FlashChoice) {
  @holder.change(values, choice)
}

pub fn Link.rebuild_owner(edit self, choice: FlashChoice) -> Rebuild? {
  // The rebuilt record is newer than the holder's copy, and than the one that it offered.
  claim if result is some(rebuild) {
    @owner.node.store.held.get(@name()) is some(issued)
      and not @holder.node.store.has_at_least(@name(), issued.version)
      and every backup in rebuild.sources {
        if backup.holder == @holder.node.part.name { backup.record.version < issued.version }
      }
  }

  @owner.rebuild_if_ready(choice)
}

pub fn Link.rebuild_holder(edit self, choice: FlashChoice) { _ = @holder.rebuild_if_ready(choice) }

pub fn Link.power_cycle_owner(edit self) { @owner.power_cycle() }

pub fn Link.power_cycle_holder(edit self) { @holder.power_cycle() }

pub fn Link.replace_owner(edit self, generation: Int) { @owner = replacement(@owner, generation) }

pub fn Link.replace_holder(edit self, generation: Int) {
  @holder = replacement(@holder, generation)
}

fn replacement(earlier: Module, generation: Int) -> Module {
  require generation > earlier.node.part.generation

  Module.new(Part { ..copy earlier.node.part, generation }, [])
}

// The holder's copy is given damaged fields, as in a scenario.
pub fn Link.damage_copy(edit self, take fields: Map<Text, Text>, choice: FlashChoice) {
  from = copy @owner.node.part.name
  version = @holder.node.store.held.get(from)?.version else return
  message = Message { from, to: @holder.node.part.name, body: :update(Record { version, fields }) }
  if @holder.receive(message, choice) is some(reply) { @to_owner.push(reply) }
}
