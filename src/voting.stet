// Decides a configuration from the copies that neighbours offer, by a vote on each field. A rebuild
// and a provisional configuration both come from such a vote.
import ./records { Record }

pub data Backup { holder: Text, record: Record }

pub data Vote {
  sources: List<Backup>,  // the copies of the newest version, which are the ones that vote
  outdated: List<Backup>,
  fields: Map<Text, Text>,
  undecided: List<Text>,
}

pub spec fn is_newest(backup: Backup, offered: [Backup]) -> Bool {
  every other in offered { other.record.version <= backup.record.version }
}

pub spec fn has_majority(voters: [Backup], field: Text, value: Text) -> Bool {
  2 * voters.count(voter => voter.record.fields.get(field) == value) > voters.size
}

// A copy that lacks the field votes for no value, but still counts toward the total.
fn majority(voters: [Backup], field: Text) -> Text? {
  claim if result is some(value) { has_majority(voters, field, value) }
  claim every value: Text {
    if has_majority(voters, field, value) { result == value }
  }

  // Votes that differ cancel out in pairs, so only the value that's left can have a majority (Boyer
  // and Moore). A provisional vote is repeated after each answer, so it has to take linear time.
  var leader: Text? = none, lead = 0
  for done, voter in voters {
    invariant lead >= 0 and every value: Text {
      2 * voters[..done].count(earlier => earlier.record.fields.get(field) == value)
        <= if leader == value { done + lead } else { done - lead }
    }

    vote = voter.record.fields.get(field)
    if lead == 0 { leader = vote }
    lead += if vote == leader { 1 } else { -1 }
  }

  winner = try leader
  votes = voters.count(voter => voter.record.fields.get(field) == winner)
  if 2 * votes > voters.size { winner } else { none }
}

pub fn decide(field_names: [Text], offered: [Backup]) -> Vote {
  // Every copy of the newest version votes, once, and no other copy does.
  claim identical(result.sources, offered.filter(backup => is_newest(backup, offered)))
  claim result.sources.is_empty() == offered.is_empty()
  claim identical(result.outdated, offered.filter(backup => not is_newest(backup, offered)))

  // A field has a value exactly when a strict majority holds that value.
  claim every field, value in result.fields { has_majority(result.sources, field, value) }
  claim every field in field_names {
    every value: Text {
      if has_majority(result.sources, field, value) { result.fields.get(field) == value }
    }
  }

  claim every field in field_names { result.undecided.has(field) == not result.fields.has(field) }
  claim every field in result.undecided { field_names.has(field) }
  claim every field, _ in result.fields { field_names.has(field) }

  // Nothing is made up or brought back: each value is in a copy that no offered copy is newer than.
  claim every field, value in result.fields {
    any backup in offered {
      is_newest(backup, offered) and backup.record.fields.get(field) == value
    }
  }

  newest = offered.map(backup => backup.record.version).max()
  sources = offered.filter(backup => backup.record.version == newest)
  outdated = offered.filter(backup => backup.record.version != newest)

  var fields = Map<Text, Text>()
  for field in field_names {
    if majority(sources, field) is some(value) { fields[field] = value }
  }

  undecided = field_names.filter(field => not fields.has(field))
  Vote { sources, outdated, fields, undecided }
}
