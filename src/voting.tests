import ./samples { record }

fn backup(holder: Str, revision: Int, fields: Str) -> Backup {
  Backup { holder, record: record(1, revision, fields) }
}

test "each field has its own vote, so no copy has to be whole" {
  rebuilt = decide(
    ["variant", "trim"],
    [
      backup("a", 4, "variant=XX trim=3"),
      backup("b", 4, "variant=EU trim=9"),
      backup("c", 4, "variant=EU trim=3"),
    ],
  )
  expect rebuilt.fields == record(1, 4, "variant=EU trim=3").fields
  expect rebuilt.undecided.is_empty()
}

test "one newer copy outweighs two older ones, which don't fill its gaps" {
  offered = [
    backup("a", 1, "trim=3 tow=on"),
    backup("b", 2, "trim=4"),
    backup("c", 1, "trim=3 tow=on"),
  ]
  expect decide(["trim", "tow"], offered) == Vote {
    sources: [offered[1]],
    outdated: [offered[0], offered[2]],
    fields: Map.of_pairs([("trim", "4")]),
    undecided: ["tow"],
  }
}

// Returns the rebuilt value of trim, given each copy's fields.
fn vote_on_trim(copies: [Str]) -> Text {
  rebuilt = decide(["trim"], copies.map(fields => backup("a", 1, fields)))
  rebuilt.fields.get("trim") else "undecided: {rebuilt.undecided.join(" ")}"
}

test vote_on_trim {
  []                                       => "undecided: trim"
  ["trim=1"]                               => "1"
  ["trim=1", "trim=2"]                     => "undecided: trim"
  ["trim=1", "trim=2", "trim=2"]           => "2"
  ["trim=1", "trim=1", "trim=2", "trim=3"] => "undecided: trim"
  ["trim=1", "", ""]                       => "undecided: trim"
  ["trim=1", "", "trim=1"]                 => "1"
}
