const two_modules = "module a x=1\nmodule b y=2 z=3\nlink a b\n"

test "modules, links and events are read, and comments are skipped" {
  scenario = parse(
    two_modules
      + "\n# faults\nlink b a\r\nat 9 set b z=4  # new\n  at 5\toff a\nat 6 on a\nat 7 replace b"
  )
  expect scenario.modules["a"]
    == Design { fields: Map.of_pairs([("x", "1")]), neighbours: Set.of(["b"]) }
  expect scenario.modules["b"].neighbours == Set.of(["a"])
  expect scenario.events == [
    Event { time: 9, name: "b", action: :set(Map.of_pairs([("z", "4")]), none) },
    Event { time: 5, name: "a", action: :power_off },
    Event { time: 6, name: "a", action: :power_on },
    Event { time: 7, name: "b", action: :replace },
  ]
}

fn problem_with(line: Str) -> Text {
  _ = parse(two_modules + line) catch e { return "{e}" }
  "none"
}

test problem_with {
  "modul c"                 => "line 4: expected module, link or at"
  "module c"                => "line 4: expected module NAME FIELD=VALUE..."
  "module x=1 y=2"          => "line 4: a module's name can't have = in it"
  "module a x=1"            => "line 4: there's already a module a"
  "module c x"              => "line 4: expected FIELD=VALUE, but found x"
  "module c =1"             => "line 4: expected FIELD=VALUE, but found =1"
  "module c x=1 x=2"        => "line 4: x is given twice"
  "module c x=\u{1b}"       => "line 4: there's a control character"
  "module c\rx=1"           => "line 4: there's a carriage return inside the line"
  "melt \u{1b}\rx"          => "line 4: there's a carriage return inside the line"
  "# a\r\u{a0}"             => "line 4: there's a carriage return inside the line"
  "# a\r \t\u{c}\r"         => "none"
  "module c x=1"            => "c isn't linked to any module that could back it up"
  "link a"                  => "line 4: expected link NAME NEIGHBOUR..."
  "link a a"                => "line 4: a can't be its own neighbour"
  "link a c"                => "line 4: no module c has been declared"
  "at 1 off"                => "line 4: expected at TIME ACTION NAME"
  "at 1 off c"              => "line 4: no module c has been declared"
  "at -1 off a"             => "line 4: the time has to be from 0 to 4294967295 milliseconds"
  "at 4294967296 off a"     => "line 4: the time has to be from 0 to 4294967295 milliseconds"
  "at 4294967295 off a"     => "none"
  "at 1 set a"              => "line 4: expected set NAME FIELD=VALUE..."
  "at 1 off a now"          => "line 4: expected off NAME [before-write|after-write]"
  "at 1 melt a"             => "line 4: expected set, off, on, replace or damage"
  "at 1 damage a b"         => "line 4: expected damage NAME OWNER FIELD=VALUE..."
  "at 1 damage a a x=2"     => "line 4: a isn't linked to a"
  "at 1 damage a b x=2"     => "line 4: that module has no field x"
  "at 1#2 off a"            => "line 4: the time has to be from 0 to 4294967295 milliseconds"
  "at 1 off a after-write#" => "line 4: expected off NAME [before-write|after-write]"
  "at 1 set a y=1"          => "line 4: that module has no field y"
  "at 1 set a as"           => "line 4: expected set NAME as VERSION FIELD=VALUE..."
  "at 1 set a as 1.7 #x=2"  => "line 4: expected set NAME as VERSION FIELD=VALUE..."
  "at 1 set a as 1.7 x"     => "line 4: expected FIELD=VALUE, but found x"
  "at 1 set a as 1.7 y=1"   => "line 4: that module has no field y"
  "at 1 set a x=2 as 1.7"   => "line 4: expected FIELD=VALUE, but found as"
}

test parse_version {
  "1.1"                   => Version { generation: 1, revision: 1 }
  "2.10"                  => Version { generation: 2, revision: 10 }
  "01.07"                 => Version { generation: 1, revision: 7 }
  "4294967295.4294967295" => Version { generation: 4294967295, revision: 4294967295 }
}

test "a bad version is refused, whether or not a value follows it" {
  word = each(
    "1",
    "1.",
    ".1",
    ".",
    "1.2.3",
    "1..2",
    "1,7",
    "0.1",
    "1.0",
    "+1.7",
    "1.+7",
    "1.-7",
    "1.7#",
    "1.1_0",
    "1.\u{667}",
    "4294967296.1",
    "1.4294967296",
    "1.18446744073709551623",
    "as",
    "x=2",
  )
  expect problem_with("at 1 set a as {word} {each("", "x=2")}")
    == "line 4: the version has to be two numbers from 1 to 4294967295, as in 1.7"
}

expect parse("# nothing") fails Invalid { line: none, .. }

// What may follow the first character of a name or a value.
table Piece | text: Str {
  hash      | "#"
  letter    | "b"
  digit     | "1"
  accent    | "é"
  space     | "\u{a0}"  // a no-break space, which doesn't end a word
  slashes   | "//"
  quote     | "\""
  escape    | "\\"
}

table Gap | text: Str {
  space   | " "
  tab     | "\t"
  spaces  | "   "
}

fn spell(pieces: [Piece]) -> Text { pieces.map(piece => piece.text).join("") }

// A comment may hold any text but a line break, including a line that would mean something.
test "every word of every kind of line is read whole, and no comment is" (
  name_end: List<Piece>,
  field_end: List<Piece>,
  value_start: Piece,
  value_end: List<Piece>,
  gap: Gap,
  comment: Text?,
) {
  name = "m{spell(name_end)}"
  field = "f{spell(field_end)}"
  value = "{value_start.text}{spell(value_end)}"
  lines = [
    "",
    "module {name} {field}={value} last=1",
    "module other x=1",
    "link other {name}",
    "at 1 set {name} {field}={value}",
    "at 1 set {name} as 2.10 {field}={value}",
    "at 2 damage other {name} {field}={value}",
    "at 3 off {name} after-write",
    "at 4 off {name}",
    "at 5 on {name}",
    "at 6 replace {name}",
  ]

  ending =
    comment.map(text => " #{text.replace("\n", " ").replace("\r", " ")} at 7 on other") else ""
  scenario = parse(lines.map(line => (line + ending).replace(" ", gap.text)).join("\n"))

  values = Map.of_pairs([(field, value)])
  expect scenario.modules.keys() == [name, "other"]
  expect scenario.modules[name] == Design {
    fields: Map.of_pairs([(field, value), ("last", "1")]),
    neighbours: Set.of(["other"]),
  }

  expect scenario.events == [
    Event { time: 1, name, action: :set(values, none) },
    Event { time: 1, name, action: :set(values, Version { generation: 2, revision: 10 }) },
    Event { time: 2, name: "other", action: :damage(name, values) },
    Event { time: 3, name, action: :cut_power(:after_write) },
    Event { time: 4, name, action: :power_off },
    Event { time: 5, name, action: :power_on },
    Event { time: 6, name, action: :replace },
  ]
}

// What an editor may show as one line.
table Row     | text: Str          | has_event: Bool {
  empty       | ""                 | false
  spaces      | " \t"              | false
  comment     | "# note"           | false
  hash        | "#"                | false
  event       | "at 1 off a"       | true
  event_noted | " at 2 on a # why" | true
}

table Break       | text: Str {
  line_feed       | "\n"
  carriage_return | "\r"
  both            | "\r\n"
}

test "whatever ends the lines, each event is read, or else the first doubtful line is named" (
  rows: List<(Row, Break)>,
) {
  var text = copy two_modules, line = 4, follows_return = false, doubtful: Int? = none
  for (row, ending) in rows {
    text.add(row.text + ending.text)
    if follows_return and row is not :empty | :spaces { doubtful = doubtful else line }
    follows_return = ending == :carriage_return
    if not follows_return { line += 1 }
  }

  if doubtful is some(number) {
    expect parse(text) fails e
      and "{e}" == "line {number}: there's a carriage return inside the line"
  } else {
    expect parse(text).events.size == rows.count(((row, _)) => row.has_event)
  }
}
