// Draws a scenario's events, for the tests that check random runs.
import random
import ./samples { draw_version }
import ./scenario

// What happens to a module, or to one of its neighbours.
pub type Incident =
  | set
  | damage_copy  // that the neighbour has of it
  | replace
  | off
  | cut_before_write
  | cut_after_write
  | on
  | restart
  | neighbour_off
  | neighbour_on

// What a test wants of its events. Each one is drawn from the lists, so an item that's listed twice
// comes twice as often.
pub data Mix {
  names: List<Text>,
  incidents: List<Incident>,
  gaps: List<Int>,  // between one event and the next, in milliseconds
  max_fields: Int = 1,
  versioned_share: F64 = 0,  // of the changes, which then give their version
}

// Lists each incident as often as its weight says.
pub fn weighted(weights: [(Incident, Size)]) -> List<Incident> {
  weights.flat_map(((incident, weight)) => List.filled(weight, incident))
}

fn pick<T: Copy>(choices: [T], edit rng: random.Rng) -> T { choices[rng.below(choices.size)] }

// With so few values, damaged copies often agree, and a change or damage often happens to put a
// wrong value right.
fn draw_values(take fields: List<Text>, max_fields: Int, edit rng: random.Rng) -> Text {
  rng.shuffle(edit fields)
  count = rng.between(1, max_fields)
  fields.first_items(count).map(field => "{field}={rng.below(3)}").join(" ")
}

// Returns the lines of `count` incidents, for the vehicle that `design` declares.
pub fn draw_events(design: Str, mix: Mix, count: Int, edit rng: random.Rng) -> Text {
  modules = scenario.parse(design).modules
  var text = "", time = 0
  for _ in 0..count {
    time += pick(mix.gaps, edit rng)
    name = pick(mix.names, edit rng)
    neighbour = pick(modules[name].neighbours.keys(), edit rng)
    values = draw_values(modules[name].fields.keys(), mix.max_fields, edit rng)
    action = match pick(mix.incidents, edit rng) {
      :set if rng.chance(mix.versioned_share) => "set {name} as {draw_version(edit rng)} {values}"
      :set => "set {name} {values}"
      :damage_copy => "damage {neighbour} {name} {values}"
      :replace => "replace {name}"
      :off => "off {name}"
      :cut_before_write => "off {name} before-write"
      :cut_after_write => "off {name} after-write"
      :on => "on {name}"
      :restart => "off {name}\nat {time} on {name}"
      :neighbour_off => "off {neighbour}"
      :neighbour_on => "on {neighbour}"
    }

    text.add("at {time} {action}\n")
  }

  text
}
