import system { FakeDisk, FakeLog }
import ./samples { record, version }

with Fs, Disk, FileInfo, FileControl = FakeDisk.new(), Log = FakeLog.new()

// The first part is given a change as version 3.7, and is then replaced twice.
fn generations_after(cut: CutPoint?) -> (Int, Int) {
  part = Part { name: "engine", generation: 1, field_names: ["trim"], neighbours: Set.of(["body"]) }
  var engine =
    Board.new(part, "engine", [Entry { owner: "engine", record: record(1, 1, "trim=1") }])
  engine.power_on(0)
  engine.plan_cut(cut)
  _ = engine.react(:change(Map.of_pairs([("trim", "2")]), version(3, 7)))
  engine.replace()
  second = engine.part.generation
  engine.replace()
  (second, engine.part.generation)
}

test generations_after {
  none          => (4, 5)
  :after_write  => (4, 5)
  :before_write => (2, 3)
}

test "a board doesn't come on if its flash has lost just a repair, which took no new version" {
  part = Part { name: "tür \"1\"", generation: 1, field_names: ["x"], neighbours: Set.of(["body"]) }
  var door = Board.new(part, "door", [Entry { owner: "body", record: record(1, 1, "roof=bad") }])
  door.power_on(0)
  update = Message { from: "body", to: part.name, body: :update(record(1, 1, "roof=fixed")) }
  _ = door.react(:message(update))
  door.power_off()
  expect door.held("body") == record(1, 1, "roof=fixed")

  io.remove_tree("door")
  _ = Board.new(part, "door", [Entry { owner: "body", record: record(1, 1, "roof=bad") }])
  expect door.power_on(1) fails e
    and "{e}" == "the flash memory of tür \"1\" has lost what it stored"
  expect not door.is_on()
}
