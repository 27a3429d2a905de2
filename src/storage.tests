import ./samples { FakeFlash, record }

with Flash = FakeFlash {}

fn entry(revision: Int, fields: Str) -> Entry {
  Entry { owner: "engine", record: record(1, revision, fields) }
}

test "only a newer record or a repair is written, and a restart finds the last of them" {
  var store = Store.recover([])
  for each_entry in [
    entry(2, "trim=X"),
    entry(2, "trim=X"),
    entry(1, "trim=1"),
    entry(2, "trim=2"),
  ] {
    store.keep(each_entry)
  }

  expect Flash.entries == [entry(2, "trim=X"), entry(2, "trim=2")]
  expect store.held["engine"] == record(1, 2, "trim=2")
  expect Store.recover(Flash.entries) == store
}

test "a record that couldn't be written isn't held" {
  var store = Store.recover([entry(1, "trim=1")])
  Flash.is_broken = true
  expect store.keep(entry(2, "trim=2")) fails _
  expect store.held["engine"] == record(1, 1, "trim=1")
}
