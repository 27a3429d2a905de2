import system { FakeDisk, FakeLog }
import ./node { Offer }
import ./samples { record, version }

with Fs, Disk, FileInfo, FileControl = FakeDisk.new(), Log = FakeLog.new()

// The first part is given a change as version 3.7, and is then replaced twice.
fn generations_after(cut: CutPoint?) -> (Int, Int) {
  part = Part { name: "engine", generation: 1, field_names: ["trim"], neighbours: Set.of(["body"]) }
  var engine =
    Board.new(part, "engine", [Entry { owner: "engine", record: record(1, 1, "trim=1") }])
  engine.power_on(0)
  engine.plan_cut(cut)
  _ = engine.react(:change(Map.of_pairs([("trim", "2")]), version(3, 7)))
  engine.replace()
  second = engine.part.generation
  engine.replace()
  (second, engine.part.generation)
}

test generations_after {
  none          => (4, 5)
  :after_write  => (4, 5)
  :before_write => (2, 3)
}

test "a board doesn't come on if its flash has lost just a repair, which took no new version" {
  part = Part { name: "tür \"1\"", generation: 1, field_names: ["x"], neighbours: Set.of(["body"]) }
  var door = Board.new(part, "door", [Entry { owner: "body", record: record(1, 1, "roof=bad") }])
  door.power_on(0)
  update = Message { from: "body", to: part.name, body: :update(record(1, 1, "roof=fixed")) }
  _ = door.react(:message(update))
  door.power_off()
  expect door.held("body") == record(1, 1, "roof=fixed")

  io.remove_tree("door")
  _ = Board.new(part, "door", [Entry { owner: "body", record: record(1, 1, "roof=bad") }])
  expect door.power_on(1) fails e
    and "{e}" == "the flash memory of tür \"1\" has lost what it stored"
  expect not door.is_on()
}

// The part is of generation 2, and ignores a late answer to its predecessor.
test "an answer only counts as a repair if the board stores its record" {
  part = Part {
    name: "door",
    generation: 2,
    field_names: ["x"],
    neighbours: Set.of(["body", "dash"]),
  }

  var door = Board.new(part, "door", [Entry { owner: "body", record: record(1, 1, "roof=bad") }])
  door.power_on(0)
  offer = Offer { generation: 1, backup: none, own_record: record(1, 1, "roof=fixed") }
  late = Message { from: "body", to: "door", body: :offer(offer) }
  expect door.react(:message(late)).repaired is none
  expect door.held("body") == record(1, 1, "roof=bad")

  current = Message { ..late, body: :offer(Offer { ..offer, generation: 2 }) }
  expect door.react(:message(current)).repaired == version(1, 1)
  expect door.held("body") == record(1, 1, "roof=fixed")
  expect door.react(:message(current)).repaired is none
}
