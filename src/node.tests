import ./samples { FakeFlash, record, version }
import ./storage { Flash }

with Flash = FakeFlash {}

fn engine_part(generation: Int) -> Part {
  Part {
    name: "engine",
    generation,
    field_names: ["variant", "trim"],
    neighbours: ["body", "dash"],
  }
}

// The engine as it leaves the factory, with its own record and a copy of the body's.
fn factory_engine() -> Node {
  Node.start(
    engine_part(1),
    Store.recover([
      Entry { owner: "engine", record: record(1, 1, "variant=EU trim=1") },
      Entry { owner: "body", record: record(1, 1, "doors=2") },
    ]),
  )
}

fn Node.hear(edit self, from: Str, body: Body) -> Body? {
  @receive(Message { from, to: "engine", body })
}

fn Node.awaited(self) -> Text { @unanswered().map(message => message.to).join(" ") }

test "an update is stored and acknowledged, and a late one doesn't undo it" {
  var engine = factory_engine()
  expect engine.hear("body", :update(record(1, 3, "doors=5"))) == :ack(version(1, 3))
  expect engine.hear("body", :update(record(1, 2, "doors=4"))) == :ack(version(1, 3))
  expect Flash.entries == [Entry { owner: "body", record: record(1, 3, "doors=5") }]
}

test "an update that can't be stored isn't acknowledged" {
  var engine = factory_engine()
  Flash.is_broken = true
  expect engine.hear("body", :update(record(1, 2, "doors=4"))) fails _
}

test "a module that isn't a neighbour is ignored" {
  var engine = factory_engine()
  expect engine.hear("radio", :update(record(1, 1, "band=FM"))) is none
  expect Flash.entries.is_empty()
}

test "a change is sent to each neighbour until it acknowledges that version" {
  var engine = factory_engine()
  expect engine.change(Map.of_pairs([("trim", "2")])) == version(1, 2)
  expect engine.unanswered()[0]
    == Message { from: "engine", to: "body", body: :update(record(1, 2, "variant=EU trim=2")) }

  _ = engine.hear("body", :ack(version(1, 2)))
  _ = engine.hear("body", :ack(version(1, 1)))
  _ = engine.hear("dash", :ack(version(1, 1)))
  expect engine.awaited() == "dash"

  _ = engine.hear("dash", :ack(version(1, 2)))
  expect engine.awaited() == ""

  _ = engine.change(Map.of_pairs([("trim", "3")]))
  expect engine.awaited() == "body dash"
}

test "a blank module refuses a change" {
  var engine = Node.start(engine_part(2), Store.recover([]))
  expect engine.change(Map.of_pairs([("trim", "2")])) is none
}
