// Makes up things that happen to a vehicle, so that nobody has to think of the bad timings.
import random
import ./scenario { Action, Event, Scenario }

// Returns `count` incidents of a few events each, which start at time 0 and may overlap. They come
// about `mean_gap` milliseconds apart. Each module that loses power gets it back.
pub fn generate(plan: Scenario, count: u32, mean_gap: Int, edit rng: random.Rng) -> List<Event> {
  names = plan.modules.keys()
  var events = List<Event>(), time = 0
  for number in 1..=Int(count) {
    time += rng.between(0, 2 * mean_gap)
    name = pick(names, edit rng)
    neighbour = pick(plan.modules[name].neighbours.keys(), edit rng)
    field = pick(plan.modules[name].fields.keys(), edit rng)
    change = Event { time, name, action: :set(Map.of_pairs([(field, "value{number}")]), none) }
    power_returns = time + rng.between(1, 2 * mean_gap)

    match rng.below(10) {
      0..=2 => events.push(change)
      3 => events.extend([
        Event { time, name, action: :power_off },
        Event { time: power_returns, name, action: :power_on },
      ])
      4..=6 => {
        victim = pick([name, neighbour], edit rng)
        cut = Action.cut_power(if rng.chance(0.5) { :before_write } else { :after_write })
        events.push(Event { time, name: victim, action: cut })
        events.push(change)
        events.push(Event { time: power_returns, name: victim, action: :power_on })
      }
      7 => {
        values = Map.of_pairs([(field, "damaged{number}")])
        events.push(Event { time, name: neighbour, action: :damage(name, values) })
      }
      else => events.push(Event { time, name, action: :replace })
    }
  }

  events
}

fn pick(choices: [Text], edit rng: random.Rng) -> Text {
  rng.choice(choices) else panic("a scenario has modules, and each has a neighbour and a field")
}
