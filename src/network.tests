const a = Node.server(0)
const b = Node.monitor(0)

// Sends 1,000 messages at once, and returns their arrivals.
fn Network.flood(edit self) -> List<Arrival> {
  for ticket in 0..1000 { _ = @send(ticket, a, b, 0s) }
  var arrivals = List<Arrival>()
  while @next_arrival(1h) is some(arrival) { arrivals.push(arrival) }
  arrivals
}

test "messages arrive within their delays, and overtake each other" {
  var network = Network(1)
  arrivals = network.flood()
  expect arrivals.size == 1000 and arrivals.all(arrival => 1ms <= arrival.at <= 10ms)
  expect arrivals.map(arrival => arrival.at).is_sorted()
  expect not arrivals.map(arrival => arrival.ticket).is_sorted()
}

test "a share of them is lost or repeated" {
  var network = Network(1)
  network.loss = 30
  expect 650 <= network.flood().size <= 750
  network.loss = 0
  network.repeats = 100
  arrivals = network.flood()
  expect arrivals.size == 2000 and arrivals.count(arrival => arrival.is_repeated) == 1000
}

test "a cut works both ways, until it's mended" {
  var network = Network(1)
  network.cut(b, a)
  expect network.flood().is_empty() and not network.connects(b, a)
  network.mend(a, b)
  expect network.flood().size == 1000 and network.connects(b, a)
}
