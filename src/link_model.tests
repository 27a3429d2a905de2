// The claims would hold of a model in which nothing could happen, so these check that things do.
import ./samples { record, version }

fn part(name: Str, neighbour: Str) -> Part {
  Part { name, generation: 1, field_names: ["trim"], neighbours: Set.of([neighbour]) }
}

fn factory_link() -> Link {
  saved = ["engine", "body"].map(owner => Entry { owner, record: record(1, 1, "trim=1") })
  Link.new(part("engine", "body"), saved, part("body", "engine"), saved)
}

// The owner sends what it has to, the holder replies, and the owner gets that reply.
fn Link.exchange(edit self) {
  @send_from_owner()
  @deliver_to_holder(@to_holder.size - 1, :appends)
  @deliver_to_owner(@to_owner.size - 1, :appends)
}

test "a change reaches the holder, and comes back to a replacement under a higher version" {
  var link = factory_link()
  link.change_owner(Map.of_pairs([("trim", "2")]), none, :appends)
  link.exchange()
  link.power_cycle_holder()
  link.replace_owner(5)
  expect link.rebuild_owner(:appends) is none

  link.exchange()
  expect link.rebuild_owner(:appends)?.sources.map(backup => backup.record.version)
    == [version(1, 2)]
  link.exchange()
  expect link.holder.node.store.held["engine"] == record(5, 1, "trim=2")
}

test "a change can give a later generation, and a replacement's record is still the newer" {
  var link = factory_link()
  link.change_owner(Map.of_pairs([("trim", "2")]), version(3, 7), :appends)
  link.exchange()
  expect link.acknowledged == [version(3, 7)]

  link.replace_owner(4)
  link.exchange()
  _ = link.rebuild_owner(:appends)
  link.exchange()
  expect link.holder.node.store.held["engine"] == record(4, 1, "trim=2")
}

test "what the holder acknowledged is promised to a new owner, and inherited by a new holder" {
  var link = factory_link()
  link.change_owner(Map.of_pairs([("trim", "2")]), none, :appends)
  link.exchange()
  expect link.acknowledged == [version(1, 2)]

  link.replace_owner(2)
  expect link.promised == [version(1, 2)]

  link.replace_holder(2)
  expect (link.acknowledged, link.promised, link.inherited) == ([], [], [version(1, 2)])
}

test "each module's copy of the other can be damaged, and its own record stays as it was" {
  var link = factory_link()
  link.damage_holder(Map.of_pairs([("trim", "8")]), :appends)
  link.damage_owner(Map.of_pairs([("trim", "9")]), :appends)
  expect link.holder.node.store.held
    == Map.of_pairs([("engine", record(1, 1, "trim=8")), ("body", record(1, 1, "trim=1"))])
  expect link.owner.node.store.held
    == Map.of_pairs([("engine", record(1, 1, "trim=1")), ("body", record(1, 1, "trim=9"))])
}
