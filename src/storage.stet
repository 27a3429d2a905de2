// The records that one module holds. They're saved in its flash memory before they're held.
import bytes { Bytes }
import error
import ./records { Record, Version, merge }

pub data Entry { owner: Text, record: Record }

pub Entry is Bytes

claim every entry: Entry { bytes.try_decode<Entry>(bytes.encode(entry)) == entry }

pub port Flash {
  // Once this returns, the entry survives a power cycle. If it fails, the entry may or may not.
  write(entry: Entry) keeps fails error.Error

  // Lets the flash replace all that has been written with `held`, to save space.
  compact(held: Map<Text, Record>) keeps
}

// `held` has a record for each owner: the module's own, and its copies of its neighbours'.
pub type Store { pub readonly held: Map<Text, Record> }

pub fn Store.empty() -> Store { Store { held: Map() } }

pub spec fn Store.has_at_least(self, owner: Text, version: Version) -> Bool {
  @held.get(owner) is some(record) and record.version >= version
}

pub spec fn Store.has_newer_than(self, owner: Text, version: Version) -> Bool {
  @held.get(owner) is some(record) and record.version > version
}

pub spec fn Store.is_not_behind(self, earlier: Store) -> Bool {
  every owner, record in earlier.held { @has_at_least(owner, record.version) }
}

// Says whether nothing of `earlier` is lost. Versions alone can't tell, since a repair keeps its
// copy's version.
pub fn Store.has_all_of(self, earlier: Store) -> Bool {
  earlier.held.all((owner, record) => {
    @held.get(owner) is some(found) and (found == record or found.version > record.version)
  })
}

fn adopt(edit held: Map<Text, Record>, entry: Entry) { held[entry.owner] = merged(held, entry) }

fn merged(held: Map<Text, Record>, entry: Entry) -> Record {
  if held.get(entry.owner) is some(record) { merge(record, entry.record) } else { entry.record }
}

// Says whether the record is among the entries, and no later one of its owner has its version.
pub spec fn is_last_of_its_version(entries: [Entry], owner: Text, record: Record) -> Bool {
  any at, entry in entries {
    entry.owner == owner and entry.record == record and every later in at + 1..entries.size {
      entries[later].owner != owner or entries[later].record.version != record.version
    }
  }
}

// Makes the store that a module starts with, from the entries in its flash.
pub fn Store.recover(entries: [Entry]) -> Store {
  claim every entry in entries { result.has_at_least(entry.owner, entry.record.version) }

  // Each record is one of the entries, whole. A repair isn't undone, and a failed write doesn't
  // displace the one that followed it.
  claim every owner, record in result.held { is_last_of_its_version(entries, owner, record) }

  var held = Map<Text, Record>()
  for done, entry in entries {
    invariant every earlier in entries[..done] {
      held.get(earlier.owner) is some(record) and record.version >= earlier.record.version
    }

    invariant every owner, record in held { is_last_of_its_version(entries[..done], owner, record) }

    adopt(edit held, entry)
  }

  Store { held }
}

// Saves and holds the entry's record, unless a newer one is held already.
pub fn Store.keep(edit self, entry: Entry) {
  claim @is_not_behind(old self)
  claim if succeeds { @has_at_least(entry.owner, entry.record.version) }

  claim if succeeds and not (old self).has_newer_than(entry.owner, entry.record.version) {
    @held.get(entry.owner) == entry.record
  }

  claim if fails { identical(self, old self) }

  // Whatever is held was either held before, or has been written to flash, whole.
  claim every owner, record in @held {
    (old @held).get(owner) == record
      or (owner == entry.owner and record == entry.record and Flash.write(entry) returned _)
  }

  claim every Flash.compact(saved) returned _ { identical(saved, @held) }

  if @held.get(entry.owner) == merged(@held, entry) { return }
  Flash.write(entry)
  adopt(edit @held, entry)
  Flash.compact(@held)
}
