test "a partition cuts both ways, until the last one that overlaps it ends" {
  var network = Network.new(Settings {})
  network.isolate([0, 1])
  network.isolate([0, 1])
  network.rejoin([0, 1])
  expect network.delivers(0, 1) and network.delivers(2, 3)
  expect not network.delivers(0, 2) and not network.delivers(2, 0)
  network.rejoin([0, 1])
  expect network.delivers(0, 2)
  expect network.dropped == 2
}

test "messages are delayed, repeated and dropped as the settings say" {
  var network = Network.new(Settings { max_delay: 3, loss: 20, repeats: 50 }), delays = Set<Int>()
  for _ in 0..1000 {
    delays.extend(network.delays())
    _ = network.delivers(0, 1)
  }

  expect delays == Set.of([1, 2, 3])
  expect 1450 < network.sent < 1550
  expect 160 < network.dropped < 240
}
