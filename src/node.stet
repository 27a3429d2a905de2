// The rules that each module follows. A node knows nothing of the network or the time: its driver
// delivers its messages, and sends whatever `unanswered` returns, again and again.
import ./records { Record, Version, merge }
import ./storage { Entry, Flash, Store }
import ./voting { Backup, Vote }

// What a module is told when it's fitted, and so knows even while it's blank.
pub data Part {
  name: Text,
  generation: Int,  // above every earlier part with this name, and every version that they issued
  field_names: List<Text>,
  neighbours: Set<Text>,
}

pub fn Part.first_version(self) -> Version { Version { generation: @generation, revision: 1 } }

pub type Body =
  | update(Record)            // the sender's own record
  | ack(Version)              // the version of the receiver's record that the sender has stored
  | request(generation: Int)  // the sender's generation
  | offer(Offer)

// The answer to a request. It repeats the request's generation, so that a part can tell it from a
// late answer to its predecessor, which may be out of date.
pub data Offer { generation: Int, backup: Record?, own_record: Record? }

// Returns the sender's own record, if the message carries it.
pub spec fn Body.senders_record(self) -> Record? {
  match self {
    :update(record) => record
    :offer(offer) => offer.own_record
    :ack(_) | :request(_) => none
  }
}

pub data Message { from: Text, to: Text, body: Body }

// Only `store` survives a power cycle.
pub type Node {
  pub readonly part: Part,
  pub readonly store: Store,
  acks: Map<Text, Version> = Map(),                 // by neighbour
  pub readonly offers: Map<Text, Record?> = Map(),  // by neighbour, and none if it has no copy
}
  claim every method {
    @store.is_not_behind(old @store) and @forgets_no_offer(old self) and identical(@part, old @part)
  }

spec fn Node.has_offer_of_at_least(self, holder: Text, version: Version) -> Bool {
  @offers.get(holder) is some(some(record)) and record.version >= version
}

// A copy that was offered only ever gives way to one that's at least as new.
spec fn Node.forgets_no_offer(self, earlier: Node) -> Bool {
  every holder, backup in earlier.offers {
    if backup is some(record) { @has_offer_of_at_least(holder, record.version) }
  }
}

pub fn Node.start(take part: Part, take store: Store) -> Node {
  claim identical(result.part, old part) and identical(result.store, old store)
  claim result.acks.is_empty() and result.offers.is_empty()

  Node { part, store }
}

// Returns the module's own configuration, or none if it's blank.
pub fn Node.own_record(self) -> read Record? { @store.held.get(@part.name) }

spec fn Node.changes_only_own_record(self, earlier: Node) -> Bool {
  identical(self, Node { ..earlier, store: @store }) and every owner: Text {
    owner == @part.name or @store.held.get(owner) == earlier.store.held.get(owner)
  }
}

spec fn Node.has_written_own_record(self) -> Bool {
  any Flash.write(entry) returned _ {
    entry.owner == @part.name and @store.held.get(@part.name) == entry.record
  }
}

pub type ChangeRefusal = is_blank | is_at(Version)

// Returns why the module wouldn't take a change that gives this version, or gives none.
pub fn Node.change_refusal(self, given: Version?) -> ChangeRefusal? {
  own = @own_record() else return :is_blank
  if given is some(version) and version <= own.version { :is_at(own.version) } else { none }
}

// Issues these values as the `given` version, or else as the next one, and returns that version. It
// refuses, and returns none, if the module is blank or has already reached the given version.
pub fn Node.change(edit self, values: Map<Text, Text>, given: Version? = none) -> Version? {
  claim @changes_only_own_record(old self)
  claim if succeeds {
    (result is none)
      == (not (old @store).held.has(@part.name)
        or (given is some(version) and (old @store).has_at_least(@part.name, version)))
  }

  claim if fails { Flash.write failed _ }
  claim if fails or result is none { identical(self, old self) }

  // The new record has the given version or else the next, and these values, and keeps its other
  // fields.
  claim if succeeds and result is some(version) {
    (old @store).held.get(@part.name) is some(earlier)
      and version == (given else Version {
        generation: earlier.version.generation,
        revision: earlier.version.revision + 1,
      })
      and @store.held.get(@part.name) is some(issued)
      and issued.version == version
      and every field: Text {
        issued.fields.get(field) == (values.get(field) else earlier.fields.get(field))
      }
  }

  // Whatever version is asked for, a module never goes back to one or uses one twice.
  claim before Flash.write(entry) {
    not (old @store).has_at_least(entry.owner, entry.record.version)
  }

  // It's in the flash before any neighbour can hear of it, so a power cycle can't free its version.
  claim if succeeds and result is not none { @has_written_own_record() }

  if @change_refusal(given) is not none { return none }
  var record = copy @own_record() else panic("a blank module refuses")
  record.version = given else Version { ..record.version, revision: record.version.revision + 1 }
  for field, value in values { record.fields[field] = value }
  @store.keep(Entry { owner: @part.name, record })
  record.version
}

// Acts on a message, and returns the reply to its sender, if there is one.
pub fn Node.receive(edit self, message: Message) -> Body? {
  // Only a version that's held is acknowledged, and nothing comes to be held until it's written.
  claim if succeeds and result is some(:ack(version)) { @store.has_at_least(message.from, version) }
  claim every owner, held in @store.held {
    (old @store).held.get(owner) == held
      or any Flash.write(entry) returned _ { entry.owner == owner and entry.record == held }
  }

  // Fields are never mixed: all that's written or comes to be held is the message's record, whole,
  // under the name of the neighbour that sent it.
  claim before Flash.write(entry) {
    entry.owner == message.from and message.body.senders_record() == entry.record
  }

  claim every owner, held in @store.held {
    (old @store).held.get(owner) == held
      or (owner == message.from
        and @part.neighbours.has(owner)
        and message.body.senders_record() == held)
  }

  // An acknowledgment answers a record, which is held from then on unless a newer one was already.
  claim if succeeds and result is some(:ack(version)) {
    message.body.senders_record() is some(record)
      and @store.held.get(message.from) is some(held)
      and held.version == version
      and (held == record or (old @store).has_newer_than(message.from, record.version))
  }

  // A first copy only comes from an answer to this part, and such an answer's record is stored.
  claim if @store.held.has(message.from) and not (old @store).held.has(message.from) {
    message.body is :offer(offer) and offer.generation == @part.generation
  }

  claim if succeeds and message.body is :offer(offer) and offer.generation == @part.generation {
    if @part.neighbours.has(message.from) and offer.own_record is not none {
      result is some(:ack(_))
    }
  }

  // A neighbour's update is acknowledged, once this module has its first copy of that neighbour.
  claim if succeeds and message.body is :update(record) {
    if @part.neighbours.has(message.from) and (old @store).held.has(message.from) {
      result is some(:ack(version)) and version >= record.version
    }
  }

  claim if fails { Flash.write failed _ }

  // Just a neighbour's request gets an offer, which has the asker's copy and this module's own
  // record as they're held.
  claim if succeeds {
    (result is some(:offer(_)))
      == (message.body is :request(_) and @part.neighbours.has(message.from))
  }

  claim if succeeds and result is some(:offer(offer)) {
    message.body == :request(offer.generation)
      and offer.backup == @store.held.get(message.from)
      and offer.own_record == @store.held.get(@part.name)
  }

  claim if succeeds and result is some(:request(generation)) { generation == @part.generation }
  claim if succeeds { result is not some(:update(_)) }

  // A neighbour only counts as up to date once it has acknowledged that version.
  claim every holder, version in @acks {
    (old @acks).get(holder) == version or (holder == message.from and message.body == :ack(version))
  }

  // Each neighbour's answer to this part is kept for the vote, unless it has offered a newer copy.
  claim if succeeds and message.body is :offer(offer) and offer.generation == @part.generation {
    if @part.neighbours.has(message.from) {
      @offers.get(message.from) == some(offer.backup)
        or (@offers.get(message.from) is some(some(kept))
          and if offer.backup is some(backup) { backup.version < kept.version })
    }
  }

  claim every holder, _ in old @offers { @offers.has(holder) }

  // A vote only ever comes from its own neighbour's answer to this part.
  claim every holder, backup in @offers {
    (old @offers).get(holder) == some(backup)
      or (holder == message.from
        and message.body is :offer(offer)
        and offer.generation == @part.generation
        and offer.backup == backup)
  }

  if not @part.neighbours.has(message.from) { return none }
  match message.body {
    // A first copy has to come from an offer, which is known to have been made since this part was
    // fitted. An update may be older than what its predecessor acknowledged.
    :update(_) if not @store.held.has(message.from) => :request(@part.generation)
    :update(record) => @store_copy(message.from, record)
    :request(generation) =>
      :offer(Offer { generation, backup: @store.held.get(message.from), own_record: @own_record() })
    :offer(offer) => {
      if offer.generation != @part.generation { return none }

      // The neighbour may think that its record is backed up here already, and never send it again.
      // So it's stored before the offer counts.
      reply = offer.own_record.map(record => @store_copy(message.from, record))
      @count_answer(message.from, offer.backup)
      reply
    }
    :ack(version) => {
      // A late acknowledgment mustn't replace that of the current version.
      if @own_record()?.version == version { @acks[message.from] = version }
      none
    }
  }
}

fn Node.store_copy(edit self, owner: Text, record: Record) -> Body {
  @store.keep(Entry { owner, record })
  :ack(@store.held[owner].version)
}

// A neighbour's answers may overtake each other, or be followed by its blank replacement's. So its
// vote is the newest copy in any of them.
fn Node.count_answer(edit self, holder: Text, backup: Record?) {
  edit vote = @offers.get_or_insert(holder, none)
  offered = backup else return
  vote = if vote is some(earlier) { merge(earlier, offered) } else { offered }
}

// Rebuilds a blank module's configuration if every neighbour has answered. The outcome is issued as
// a new version, which replaces the neighbours' copies, including any damaged ones.
pub fn Node.rebuild_if_ready(edit self) -> Vote? {
  claim @changes_only_own_record(old self)
  claim if fails or result is none { identical(self, old self) }
  claim if fails { Flash.write failed _ }
  claim if succeeds {
    (result is not none)
      == (not (old @store).held.has(@part.name)
        and every neighbour in @part.neighbours { @offers.has(neighbour) })
  }

  // The vote is on the copies that were offered, and the module adopts just what it decides.
  claim if succeeds and result is some(rebuild) {
    identical(rebuild, voting.decide(@part.field_names, @offered_copies()))
      and @store.held.get(@part.name) is some(record)
      and record.fields == rebuild.fields
  }

  // It never draws on a copy that's older than another which a neighbour offered.
  claim if succeeds and result is some(rebuild) {
    every holder in @part.neighbours {
      if @offers.get(holder) is some(some(offered)) {
        not rebuild.sources.is_empty()
          and every backup in rebuild.sources { backup.record.version >= offered.version }
      }
    }
  }

  // It's saved as this part's first version, which is above any copy of an earlier part's record.
  claim if succeeds and result is not none {
    @has_written_own_record()
      and @store.held.get(@part.name) is some(record)
      and record.version == Version { generation: @part.generation, revision: 1 }
      and every _, offered in @offers {
        if offered is some(backup) and backup.version.generation < @part.generation {
          backup.version < record.version
        }
      }
  }

  if @own_record() is not none or not @silent_neighbours().is_empty() { return none }
  rebuild = voting.decide(@part.field_names, @offered_copies())
  version = @part.first_version()
  @store.keep(Entry { owner: @part.name, record: Record { version, fields: rebuild.fields } })
  rebuild
}

// Votes on the copies offered so far, so that a blank module has something to run on while its
// rebuild waits. Returns none until half of its neighbours have offered one. The node keeps nothing
// of the outcome, and so can't store it, send it or count it in another vote.
pub fn Node.provisional_vote(self) -> Vote? {
  claim (result is not none)
    == (not @store.held.has(@part.name)
      and (any neighbour in @part.neighbours { not @offers.has(neighbour) })
      and 2 * @part.neighbours.count(neighbour => @offers.get(neighbour) is some(some(_)))
        >= @part.neighbours.size)

  // It votes just as a rebuild does.
  claim if result is some(vote) {
    identical(vote, voting.decide(@part.field_names, @offered_copies()))
  }

  // No value is a guess: most of the voters hold it, and each of those is a copy that its neighbour
  // offered, and that no other offer is newer than.
  claim if result is some(vote) {
    (every field, value in vote.fields { voting.has_majority(vote.sources, field, value) })
      and every backup in vote.sources {
        @offers.get(backup.holder) == some(some(backup.record))
          and every holder in @part.neighbours {
            if @offers.get(holder) is some(some(offered)) {
              offered.version <= backup.record.version
            }
          }
      }
  }

  if @own_record() is not none or @silent_neighbours().is_empty() { return none }
  offered = @offered_copies()
  if 2 * offered.size < @part.neighbours.size { return none }
  voting.decide(@part.field_names, offered)
}

fn Node.offered_copies(self) -> List<Backup> {
  claim result.size == @part.neighbours.count(neighbour => @offers.get(neighbour) is some(some(_)))
  claim every backup in result { @offers.get(backup.holder) == some(some(backup.record)) }
  claim every backup in result { @part.neighbours.has(backup.holder) }
  claim every i in 0..result.size {
    every j in 0..i { result[i].holder != result[j].holder }
  }

  claim every holder in @part.neighbours {
    if @offers.get(holder) is some(some(record)) {
      any backup in result { backup.holder == holder and backup.record == record }
    }
  }

  @part.neighbours.filter_map(holder => Backup { holder, record: try try @offers.get(holder) })
}

// Returns the neighbours that a blank module is still waiting for.
pub fn Node.silent_neighbours(self) -> Set<Text> {
  @part.neighbours.filter(neighbour => not @offers.has(neighbour))
}

// Returns the messages that still need an answer.
pub fn Node.unanswered(self) -> List<Message> {
  claim every message in result {
    message.from == @part.name and @part.neighbours.has(message.to) and match message.body {
      :update(record) => @store.held.get(@part.name) == record
      :request(generation) => generation == @part.generation and not @store.held.has(@part.name)
      :ack(_) | :offer(_) => false
    }
  }

  // No neighbour is given up on until it has acknowledged the record, or answered a blank module.
  claim every neighbour in @part.neighbours {
    (any message in result { message.to == neighbour })
      == if @store.held.get(@part.name) is some(record) {
        @acks.get(neighbour) != record.version
      } else {
        not @offers.has(neighbour)
      }
  }

  from = @part.name
  if @own_record() is some(record) {
    behind = @part.neighbours.filter(neighbour => @acks.get(neighbour) != record.version)
    behind.map(to => Message { from, to, body: :update(record) })
  } else {
    @silent_neighbours().map(to => Message { from, to, body: :request(@part.generation) })
  }
}
