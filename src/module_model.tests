import ./samples { record }

// Returns the engine's revision of the body after an update to revision 2, and after a power cycle.
fn revisions_held(choice: FlashChoice) -> (Int, Int) {
  part = Part { name: "engine", generation: 1, field_names: [], neighbours: Set.of(["body"]) }
  var engine = Module.new(part, [Entry { owner: "body", record: record(1, 1, "doors=2") }])
  update = Message { from: "body", to: "engine", body: :update(record(1, 2, "doors=4")) }
  _ = engine.receive(update, choice)
  running = engine.node.store.held["body"].version.revision
  engine.power_cycle()
  (running, engine.node.store.held["body"].version.revision)
}

test revisions_held {
  :appends              => (2, 2)
  :appends_and_compacts => (2, 2)
  :fails_before_writing => (1, 1)
  :fails_after_writing  => (1, 2)
}
