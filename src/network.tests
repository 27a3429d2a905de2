// Sends requests numbered 0 to 999 at time 50. Returns each arrival's time and number, in order.
fn arrivals(conditions: Conditions) -> (List<(Int, Int)>, Traffic) {
  var network = Network.new(conditions, random.new(1))
  for number in 0..1000 {
    network.send(50, Message { from: "a", to: "b", body: :request(number) })
  }

  var arrived = List<(Int, Int)>()
  while network.next_arrival() is some(time) {
    :request(number) = (network.deliver() else panic("one is due")).body else panic("not sent")
    arrived.push((time, number))
  }

  (arrived, network.traffic)
}

test "a perfect network delivers each message once, at once and in order" {
  expect arrivals(Conditions {})
    == (List.filled_by(1000, number => (50, number)), Traffic { sent: 1000 })
}

test "a bad network loses, duplicates and reorders messages as often as it's told to" {
  (arrived, traffic) = arrivals(Conditions { loss: 30, duplicates: 50, max_delay: 20 })
  expect 250 < traffic.lost < 350 and 300 < traffic.duplicated < 400
  expect arrived.size == traffic.sent - traffic.lost + traffic.duplicated
  expect arrived.is_sorted() and arrived[0].0 == 50 and arrived[arrived.size - 1].0 == 70
  expect not arrived.map(arrival => arrival.1).is_sorted()
}
