import ./scenario

test "every kind of incident comes up, and power always returns" {
  plan = scenario.parse("module a x=1\nmodule b y=1\nlink a b")
  var rng = random.new(1)
  events = generate(plan, 100, 50, edit rng).sorted_by(event => event.time)
  expect events.any(event => event.action is :set(_, none))
  expect not events.any(event => event.action is :set(_, some(_)))
  expect events.any(event => event.action is :damage(_, _))
  for action in [Action.power_off, :cut_power(:before_write), :cut_power(:after_write), :replace] {
    expect events.any(event => event.action == action)
  }

  for name in ["a", "b"] {
    last = events.last_where(
      event => event.name == name and event.action is :power_on | :power_off | :cut_power(_)
    )
    expect last?.action == :power_on
  }
}
