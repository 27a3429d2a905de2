// The rules that each module follows. A node knows nothing of the network or the time: its driver
// delivers its messages, and sends whatever `unanswered` returns, again and again.
import ./records { Record, Version }
import ./storage { Entry, Store }

// What a module is told when it's fitted, and so knows even while it's blank.
pub data Part {
  name: Text,
  generation: Int,  // higher than that of every earlier part with this name
  field_names: List<Text>,
  neighbours: List<Text>,
}

pub type Body =
  | update(Record)  // the sender's own record
  | ack(Version)    // the version of the receiver's record that the sender has stored

pub data Message { from: Text, to: Text, body: Body }

// Only `store` survives a power cycle.
pub type Node {
  pub readonly part: Part,
  pub readonly store: Store,
  acks: Map<Text, Version> = Map(),  // by neighbour
}

pub fn Node.start(take part: Part, take store: Store) -> Node {
  claim identical(result.store, old store)

  Node { part, store }
}

// Returns the module's own configuration, or none if it's blank.
pub fn Node.own_record(self) -> read Record? { @store.held.get(@part.name) }

// Issues a new version with these values, and returns it. A blank module refuses, and returns none.
pub fn Node.change(edit self, values: Map<Text, Text>) -> Version? {
  claim @store.is_not_behind(old @store)

  var record = copy try @own_record()
  record.version.revision += 1
  for field, value in values { record.fields[field] = value }
  @store.keep(Entry { owner: @part.name, record })
  record.version
}

// Acts on a message, and returns the reply to its sender, if there is one.
pub fn Node.receive(edit self, message: Message) -> Body? {
  claim @store.is_not_behind(old @store)

  // Only a version that's stored is acknowledged.
  claim if succeeds and result is some(:ack(version)) { @store.has_at_least(message.from, version) }

  // A neighbour's update is acknowledged once it's stored.
  claim if succeeds and message.body is :update(record) and @part.neighbours.has(message.from) {
    result is some(:ack(version)) and version >= record.version
  }

  if not @part.neighbours.has(message.from) { return none }
  match message.body {
    :update(record) => @store_copy(message.from, record)
    :ack(version) => {
      // A late acknowledgment mustn't replace that of the current version.
      if @own_record()?.version == version { @acks[message.from] = version }
      none
    }
  }
}

fn Node.store_copy(edit self, owner: Text, record: Record) -> Body {
  @store.keep(Entry { owner, record })
  :ack(@store.held[owner].version)
}

// Returns the messages that still need an answer.
pub fn Node.unanswered(self) -> List<Message> {
  claim every message in result { message.body is not :ack(_) }

  record = @own_record() else return []
  @part.neighbours
    .filter(neighbour => @acks.get(neighbour) != record.version)
    .map(to => Message { from: @part.name, to, body: :update(record) })
}
