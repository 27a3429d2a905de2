// A scenario describes a vehicle's modules and what happens to them. README.md gives its format.
import system
import ./records { Version }

// A module as it leaves the factory.
pub data Design { fields: Map<Text, Text>, neighbours: Set<Text> = Set() }

// When the power fails during a write. Either way, the module never gets to send anything about it.
pub type CutPoint = before_write | after_write

pub type Action =
  | set(values: Map<Text, Text>, version: Version?)  // With none, it takes the next version.
  | power_off
  | cut_power(CutPoint)  // at the module's next write
  | power_on
  | replace
  | damage(owner: Text, values: Map<Text, Text>)  // alters the module's copy of a neighbour

// `time` is in milliseconds.
pub data Event { time: Int, name: Text, action: Action }

// The events are in the order that they were written in, whatever their times.
pub data Scenario { modules: Map<Text, Design> = Map(), events: List<Event> = [] }

// `line` is none if the problem is with the scenario as a whole.
pub data Invalid { line: Int?, problem: Text }

pub Invalid is Shown {
  fn text(self) -> LogLine {
    problem = system.unquoted_line(@problem)
    if @line is some(number) { "line {number}: {problem}" } else { problem }
  }
}

data BadLine { problem: Text }

// Each link goes both ways, and joins two different modules. link_model.stet relies on that.
pub spec fn has_mutual_links(modules: Map<Text, Design>) -> Bool {
  every name, design in modules {
    every other in design.neighbours {
      other != name and modules.get(other) is some(neighbour) and neighbour.neighbours.has(name)
    }
  }
}

pub fn parse(text: Str) -> Scenario {
  claim if succeeds { has_mutual_links(result.modules) }

  var scenario = Scenario {}
  for index, line in text.lines() {
    // An editor may show the rest as a line of its own, which a comment would then swallow.
    if line.cut('\r') is (_, some(rest)) and not rest.trim().is_empty() {
      fail Invalid { line: index + 1, problem: "there's a carriage return inside the line" }
    }

    words = line.words().list()
    comment_start = words.find_where(word => word.starts_with("#")) else words.size
    scenario.add_line(words[..comment_start]) catch e {
      fail Invalid { line: index + 1, problem: e.problem }
    }
  }

  if scenario.modules.is_empty() { fail Invalid { line: none, problem: "there are no modules" } }
  for name, design in scenario.modules {
    if design.neighbours.is_empty() {
      fail Invalid {
        line: none,
        problem: "{name} isn't linked to any module that could back it up",
      }
    }
  }

  scenario
}

fn Scenario.add_line(edit self, words: [Str]) {
  claim if has_mutual_links(old @modules) { has_mutual_links(@modules) }

  // Names and values are printed in the report.
  if words.any(word => word.chars.any(c => c.is_unsafe_to_print())) {
    fail BadLine { problem: "there's a control character" }
  }

  match words {
    [] => {}
    ["module", name, _, ..] => {
      if name.has('=') {
        fail BadLine { problem: "a module's name can't have = in it" }
      }

      if @modules.has(name) { fail BadLine { problem: "there's already a module {name}" } }
      @modules[name] = Design { fields: parse_values(words[2..]) }
    }
    ["link", name, _, ..] => for other in words[2..] { @link(name, other) }
    ["at", time, verb, name, ..] => {
      action = @parse_action(name, verb, words[4..])
      @events.push(Event { time: parse_time(time), name, action })
    }
    ["module", ..] => fail BadLine { problem: "expected module NAME FIELD=VALUE..." }
    ["link", ..] => fail BadLine { problem: "expected link NAME NEIGHBOUR..." }
    ["at", ..] => fail BadLine { problem: "expected at TIME ACTION NAME" }
    else => fail BadLine { problem: "expected module, link or at" }
  }
}

fn Scenario.design(self, name: Str) -> read Design {
  @modules.get(name) else fail BadLine { problem: "no module {name} has been declared" }
}

fn Scenario.link(edit self, name: Str, other: Str) {
  claim if has_mutual_links(old @modules) { has_mutual_links(@modules) }

  _ = @design(name)
  _ = @design(other)
  if name == other {
    fail BadLine { problem: "{name} can't be its own neighbour" }
  }

  @modules[name].neighbours.add(other)
  @modules[other].neighbours.add(name)
}

fn parse_time(word: Str) -> u32 {
  if word.to_int() is some(number) and u32.of(number) is some(time) { return time }
  fail BadLine { problem: "the time has to be from 0 to 4294967295 milliseconds" }
}

fn parse_version(word: Str) -> Version {
  (first, second) = word.cut('.')
  Version {
    generation: parse_version_number(first),
    revision: parse_version_number(second else ""),
  }
}

fn parse_version_number(digits: Str) -> u32 {
  if digits.to_u64() is some(number) and 1 <= number <= 4294967295 { return u32(number) }
  fail BadLine { problem: "the version has to be two numbers from 1 to 4294967295, as in 1.7" }
}

fn Scenario.parse_action(self, name: Str, verb: Str, details: [Str]) -> Action {
  design = @design(name)
  match (verb, details) {
    ("set", ["as", ..]) => design.parse_versioned_change(details[1..])
    ("set", [_, ..]) => :set(design.parse_changes(details), none)
    ("off", []) => :power_off
    ("off", ["before-write"]) => :cut_power(:before_write)
    ("off", ["after-write"]) => :cut_power(:after_write)
    ("on", []) => :power_on
    ("replace", []) => :replace
    ("damage", [owner, _, ..]) => {
      if not design.neighbours.has(owner) {
        fail BadLine { problem: "{name} isn't linked to {owner}" }
      }

      :damage(owner, @design(owner).parse_changes(details[1..]))
    }
    else => fail BadLine { problem: expected_form(verb) }
  }
}

table expected_form(verb: Str) -> Str {
  "set"     => "expected set NAME FIELD=VALUE..."
  "off"     => "expected off NAME [before-write|after-write]"
  "on"      => "expected on NAME"
  "replace" => "expected replace NAME"
  "damage"  => "expected damage NAME OWNER FIELD=VALUE..."
  else      => "expected set, off, on, replace or damage"
}

// `words` are those after `as`. A bad version is reported even if no value follows it.
fn Design.parse_versioned_change(self, words: [Str]) -> Action {
  version = words.first().map(word => parse_version(word))
  if words.size < 2 {
    fail BadLine { problem: "expected set NAME as VERSION FIELD=VALUE..." }
  }

  :set(@parse_changes(words[1..]), version)
}

fn Design.parse_changes(self, words: [Str]) -> Map<Text, Text> {
  values = parse_values(words)
  for field, _ in values {
    if not @fields.has(field) { fail BadLine { problem: "that module has no field {field}" } }
  }

  values
}

fn parse_values(words: [Str]) -> Map<Text, Text> {
  var values = Map<Text, Text>()
  for word in words {
    (field, rest) = word.cut('=')
    value = rest else ""
    if field.is_empty() or value.is_empty() {
      fail BadLine { problem: "expected FIELD=VALUE, but found {word}" }
    }

    if values.has(field) { fail BadLine { problem: "{field} is given twice" } }
    values[field] = value
  }

  values
}
