import sim
import system { FakeDisk, FakeLog }
import ./samples { record }

with Fs, Disk, FileInfo, FileControl = FakeDisk.new(), Log = FakeLog.new()

// These are large enough that a few of them fill the log to its next checkpoint.
fn large_record(revision: Int) -> Record { record(1, revision, "map={"{revision}".repeat(6000)}") }

// Keeps revisions 1 to 6 for two owners in turn. Notes each one in `kept` once `keep` has returned.
fn keep_revisions(edit kept: Map<Text, Int>) {
  (opened, recovered) = open("body")
  var log = opened, store = recovered
  with Flash = edit log {
    for revision in 1..=6 {
      owner = if revision == 1 { "brakes" } else { "engine" }
      store.keep(Entry { owner, record: large_record(revision) })
      kept[owner] = revision
    }
  }
}

fn expect_recovered(kept: Map<Text, Int>) {
  (_, store) = open("body")
  for owner, revision in kept { expect store.held[owner].version.revision >= revision }
  for _, held in store.held { expect held == large_record(held.version.revision) }
}

test "a checkpoint keeps each owner's latest record" {
  var kept = Map<Text, Int>()
  keep_revisions(edit kept)
  (_, store) = open("body")
  expect store.held == Map.of_pairs([("brakes", large_record(1)), ("engine", large_record(6))])
  expect bytes_on_disk() < 6 * 6000
}

type Owner = engine | brakes | dash
type Revision = Int where 1 <= it <= 4

// Two records with one revision differ in `fill`. A few large ones bring on a checkpoint.
data Arrival { owner: Owner, revision: Revision, fill: u8, is_large: Bool }

type Arrivals = List<Arrival> where it.size <= 8
type Sessions = List<Arrivals> where it.size <= 4

test "each power-on finds just what a plain map has, whatever the checkpoints" (
  sessions: Sessions,
) {
  var expected = Map<Text, Record>()
  for arrivals in sessions {
    (opened, recovered) = open("body")
    var log = opened, store = recovered
    expect store.held == expected
    for arrival in arrivals {
      value = "{arrival.fill}".repeat(if arrival.is_large { 9000 } else { 1 })
      entry = Entry {
        owner: arrival.owner.name,
        record: record(1, arrival.revision, "map={value}"),
      }

      with Flash = edit log { store.keep(entry) }
      if arrival.revision >= (expected.get(entry.owner)?.version.revision else 0) {
        expected[entry.owner] = entry.record
      }
    }

    _ = take log
    Disk.restart(Sim.below(9))
  }

  expect open("body").1.held == expected
}

// What a long log is made of. Under `new_owners`, no entry makes up for the loss of another.
type Filling = changes | repairs | owners_in_turn | new_owners

fn small_entry(filling: Filling, number: Int) -> Entry {
  match filling {
    :changes => Entry { owner: "a", record: record(1, number, "x=1") }
    :repairs => Entry { owner: "a", record: record(1, 1, "x={number}") }
    :owners_in_turn => Entry { owner: "{number % 150}", record: record(1, number, "x=1") }
    :new_owners => Entry { owner: "{number}", record: record(1, 1, "x=1") }
  }
}

fn bytes_on_disk() -> Int { Fs.files.values().sum(contents => contents.size) }

// Keeps small entries, and checks what's recovered from a power cut after each session. Returns how
// many checkpoints there were, which show as writes that shrink the log.
fn expect_each_session_recovered(filling: Filling, sessions: Int, session_size: Int) -> Int {
  var expected = Map<Text, Record>(), checkpoints = 0
  for session in 0..sessions {
    (opened, recovered) = open("body")
    var log = opened, store = recovered
    expect store.held == expected
    for number in 1..=session_size {
      entry = small_entry(filling, session * session_size + number)
      size_before = bytes_on_disk()
      with Flash = edit log { store.keep(entry) }
      if bytes_on_disk() < size_before { checkpoints += 1 }
      expected[entry.owner] = entry.record
    }

    _ = take log
    Disk.restart(0)
  }

  expect open("body").1.held == expected
  checkpoints
}

// A checkpoint comes after about 400 of these entries.
test "a log of small entries is recovered at every length, up to a checkpoint and past it" {
  set_time_limit(120s)
  filling = each(Filling.all)
  checkpoints = expect_each_session_recovered(filling, 600, 1)

  // A log that has just been opened makes no checkpoint while none of its entries is out of date.
  if filling != :new_owners { expect checkpoints >= 1 }
}

test "a log of small entries is recovered after sessions that pass several checkpoints" {
  set_time_limit(120s)
  expect expect_each_session_recovered(each(Filling.all), 2, 750) >= 3
}

test "a log with an entry that can't be read doesn't open" {
  var log = wal.open_blocking("body", "records", _ => true)
  log.append([0xff])
  _ = take log
  expect open("body") fails _
}

test "a log doesn't open while there's no room to make what it read durable" {
  var kept = Map<Text, Int>()
  Disk.power_loss_after = 30  // A log that was closed properly needs no room to open.
  expect keep_revisions(edit kept) fails _
  expect not kept.is_empty()

  Disk.restart(0)
  Disk.fullness = :full
  expect open("body") fails e and "{e}".contains("no room to recover")

  Disk.fullness = :not_full
  expect_recovered(kept)
}

test "what was kept survives a power cut at any change to the disk" {
  changes_before_cut = each(0..=64)
  Disk.power_loss_after = changes_before_cut
  Disk.garbles_torn_writes = true
  var kept = Map<Text, Int>()
  keep_revisions(edit kept) catch _ {}
  if changes_before_cut == 64 { expect Disk.changes_tried < 64 }  // So every change was tried.

  Disk.restart(each(0..4))
  expect_recovered(kept)
}

test "what was kept survives a failing disk, and then a power cut" {
  var kept = Map<Text, Int>()
  simulate(() => keep_revisions(edit kept) catch _ {})
  Disk.restart(Sim.below(9))
  expect_recovered(kept)
}
