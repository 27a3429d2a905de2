import ./samples { FakeFlash, record, version }
import ./storage { Flash }

with Flash = FakeFlash {}

fn engine_part(generation: Int) -> Part {
  Part {
    name: "engine",
    generation,
    field_names: ["variant", "trim"],
    neighbours: Set.of(["body", "dash"]),
  }
}

// The engine as it leaves the factory, with its own record and a copy of the body's.
fn factory_engine() -> Node {
  Node.start(
    engine_part(1),
    Store.recover([
      Entry { owner: "engine", record: record(1, 1, "variant=EU trim=1") },
      Entry { owner: "body", record: record(1, 1, "doors=2") },
    ]),
  )
}

fn blank_engine() -> Node { Node.start(engine_part(2), Store.recover([])) }

fn offer(backup: Record?, own_record: Record? = none, generation: Int = 2) -> Body {
  :offer(Offer { generation, backup, own_record })
}

fn Node.hear(edit self, from: Str, body: Body) -> Body? {
  @receive(Message { from, to: "engine", body })
}

fn Node.awaited(self) -> Text { @unanswered().map(message => message.to).join(" ") }

test "an update is stored and acknowledged, and a late one doesn't undo it" {
  var engine = factory_engine()
  expect engine.hear("body", :update(record(1, 3, "doors=5"))) == :ack(version(1, 3))
  expect engine.hear("body", :update(record(1, 2, "doors=4"))) == :ack(version(1, 3))
  expect Flash.entries == [Entry { owner: "body", record: record(1, 3, "doors=5") }]
}

test "an update replaces the copy whole, and leaves the module's own record alone" {
  var engine = factory_engine()
  newer = record(2, 1, "roof=soft")
  _ = engine.hear("body", each(Body.update(newer), offer(none, newer, generation: 1)))
  expect engine.store.held
    == Map.of_pairs([("engine", record(1, 1, "variant=EU trim=1")), ("body", newer)])
}

test "an update that can't be stored isn't acknowledged" {
  var engine = factory_engine()
  Flash.is_broken = true
  expect engine.hear("body", :update(record(1, 2, "doors=4"))) fails _
}

test "a module that isn't a neighbour is ignored" {
  var engine = factory_engine()
  expect engine.hear("radio", :update(record(1, 1, "band=FM"))) is none
  expect Flash.entries.is_empty()
}

test "a change is sent to each neighbour until it acknowledges that version" {
  var engine = factory_engine()
  expect engine.change(Map.of_pairs([("trim", "2")])) == version(1, 2)
  expect engine.unanswered()[0]
    == Message { from: "engine", to: "body", body: :update(record(1, 2, "variant=EU trim=2")) }

  _ = engine.hear("body", :ack(version(1, 2)))
  _ = engine.hear("body", :ack(version(1, 1)))
  _ = engine.hear("dash", :ack(version(1, 1)))
  expect engine.awaited() == "dash"

  _ = engine.hear("dash", :ack(version(1, 2)))
  expect engine.awaited() == ""

  _ = engine.change(Map.of_pairs([("trim", "3")]))
  expect engine.awaited() == "body dash"
}

test "a change gets the version that it's given, and the next one goes on from there" {
  var engine = factory_engine()
  given = each(version(1, 2), version(1, 7), version(3, 1))
  expect engine.change(Map.of_pairs([("trim", "2")]), given) == given
  expect Flash.entries.map(entry => entry.record)
    == [record(given.generation, given.revision, "variant=EU trim=2")]
  expect engine.change(Map.of_pairs([("trim", "3")]))
    == version(given.generation, given.revision + 1)
}

test "a change is refused if the module has already reached its version" {
  var engine = factory_engine()
  _ = engine.change(Map.of_pairs([("trim", "2")]), version(2, 7))
  given = each(version(2, 7), version(2, 6), version(1, 8))
  expect engine.change(Map.of_pairs([("trim", "3")]), given) is none
  expect engine.own_record() == record(2, 7, "variant=EU trim=2")
  expect Flash.entries.size == 1
}

test "a change that can't be stored is neither held nor sent" {
  var engine = factory_engine()
  Flash.is_broken = true
  expect engine.change(Map.of_pairs([("trim", "2")])) fails _
  expect engine.unanswered() == factory_engine().unanswered()
}

test "a blank module refuses a change" {
  var engine = blank_engine()
  expect engine.change(Map.of_pairs([("trim", "2")])) is none
  expect engine.change(Map.of_pairs([("trim", "2")]), version(2, 7)) is none
}

test "a request is answered with the asker's copy and the module's own record" {
  var engine = factory_engine(), blank = blank_engine()
  expect engine.hear("body", :request(7))
    == offer(record(1, 1, "doors=2"), record(1, 1, "variant=EU trim=1"), generation: 7)
  expect blank.hear("body", :request(7)) == offer(none, generation: 7)
}

test "a blank module rebuilds once, when its last neighbour has answered" {
  var engine = blank_engine()
  expect engine.unanswered().map(message => message.body) == [:request(2), :request(2)]

  for _ in 0..2 {
    _ = engine.hear("body", offer(record(1, 1, "variant=EU trim=1")))
  }

  expect engine.rebuild_if_ready() is none
  expect engine.awaited() == "dash"

  _ = engine.hear("dash", offer(record(1, 2, "variant=EU trim=2")))
  expect engine.rebuild_if_ready() is some(rebuild) and rebuild.sources.size == 1
  expect engine.own_record() == record(2, 1, "variant=EU trim=2")
  expect engine.awaited() == "body dash"
  expect engine.rebuild_if_ready() is none
}

test "a repeated offer doesn't get a second vote" {
  var engine = blank_engine()
  for _ in 0..3 {
    _ = engine.hear("body", offer(record(1, 1, "variant=EU trim=1")))
  }

  _ = engine.hear("dash", offer(record(1, 1, "variant=EU trim=9")))
  expect engine.rebuild_if_ready()?.undecided == ["trim"]
  expect engine.own_record() == record(2, 1, "variant=EU")
}

test "a neighbour's newer copy isn't displaced by an answer with an older one, or with none" {
  var engine = blank_engine()
  _ = engine.hear("body", offer(record(1, 2, "variant=EU trim=2")))
  _ = engine.hear("body", each(offer(record(1, 1, "variant=EU trim=1")), offer(none)))
  _ = engine.hear("dash", offer(record(1, 1, "variant=EU trim=1")))
  expect engine.rebuild_if_ready()?.sources.map(backup => backup.holder) == ["body"]
  expect engine.own_record() == record(2, 1, "variant=EU trim=2")
}

type Neighbour = body | dash
type Revision = Int where 1 <= it <= 3

// An answer with no revision has no copy. Each copy's trim is its revision.
data Answer { from: Neighbour, revision: Revision? }

test "a rebuild has the newest version that was offered, whatever the order of the answers" (
  answers: List<Answer>,
) {
  var engine = blank_engine()
  for neighbour in Neighbour.all { _ = engine.hear(neighbour.name, offer(none)) }
  for answer in answers {
    backup = answer.revision.map(revision => record(1, revision, "trim={revision}"))
    _ = engine.hear(answer.from.name, offer(backup))
  }

  newest = answers.filter_map(answer => answer.revision).max()
  voters = Neighbour.all.filter(
    from => newest is not none and answers.has(Answer { from, revision: newest })
  )
  rebuild = engine.rebuild_if_ready() else panic("every neighbour has answered")
  expect rebuild.sources.map(backup => backup.holder) == voters.map(voter => "{voter.name}")
  expect rebuild.fields.get("trim") == newest.map(revision => "{revision}")
}

test "if no neighbour has a copy, every field is undecided" {
  var engine = blank_engine()
  for neighbour in ["body", "dash"] { _ = engine.hear(neighbour, offer(none)) }
  expect engine.rebuild_if_ready()?.undecided == ["variant", "trim"]
}

test "an offer to an earlier part is ignored" {
  var engine = blank_engine()
  late = offer(record(1, 1, "trim=1"), record(1, 1, "doors=2"), generation: 1)
  expect engine.hear("body", late) is none
  expect engine.awaited() == "body dash"
  expect Flash.entries.is_empty()
}

test "a first copy of a neighbour comes from its offer, and not from an update" {
  var engine = blank_engine()
  expect engine.hear("body", :update(record(1, 1, "doors=2"))) == :request(2)
  expect Flash.entries.is_empty()

  expect engine.hear("body", offer(none, record(1, 3, "doors=5"))) == :ack(version(1, 3))
  expect Flash.entries == [Entry { owner: "body", record: record(1, 3, "doors=5") }]
}

// Each letter is a neighbour: c offers a copy, o an older one, n answers with none, and s is
// silent.
fn provisional_trim(answers: Str) -> Text {
  names = List.filled_by(answers.size, number => "n{number}")
  var engine = Node.start(Part { ..engine_part(2), neighbours: Set.of(names) }, Store.recover([]))
  for number, answer in answers.bytes {
    match answer {
      'c' => _ = engine.hear(names[number], offer(record(1, 2, "trim=new")))
      'o' => _ = engine.hear(names[number], offer(record(1, 1, "trim=old")))
      'n' => _ = engine.hear(names[number], offer(none))
      else => {}
    }
  }

  vote = engine.provisional_vote() else return "no vote"
  vote.fields["trim"]
}

test provisional_trim {
  "s"     => "no vote"
  "cs"    => "new"
  "ns"    => "no vote"
  "cc"    => "no vote"  // That's for the rebuild.
  "css"   => "no vote"
  "cns"   => "no vote"
  "ccs"   => "new"
  "cnns"  => "no vote"
  "ooss"  => "old"
  "ocss"  => "new"
  "oocs"  => "new"
  "ccnns" => "no vote"
  "cccss" => "new"
}

test "a module that has its own record takes no provisional vote" {
  var engine = factory_engine()
  _ = engine.hear("body", offer(record(1, 1, "variant=EU trim=1"), generation: 1))
  expect engine.provisional_vote() is none
}
