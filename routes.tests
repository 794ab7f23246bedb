const minutes = Resource { name: "minutes", better: :lower }
const charge = Resource { name: "charge", better: :higher, limit: 0, cap: 60 }

test "resources need their own names, and room between the cap and the limit" {
  expect Network.new([minutes, charge, minutes], 1) fails :repeated_resource("minutes")
  expect Network.new([Resource { ..charge, limit: 61 }], 1) fails :cap_past_limit("charge")
  expect Network.new([Resource { ..minutes, limit: 0, cap: 1 }], 1) fails :cap_past_limit("minutes")
  expect Network.new([Resource { ..charge, limit: 60 }], 1).node_count() == 1
}

test "edges are numbered in order, and a bad one is refused" {
  var network = Network.new([minutes, charge], 2)
  expect network.add_edge(0, 1, [5, -1]) == 0
  expect network.add_edge(-1, 1, [5, -1]) fails :unknown_node(-1)
  expect network.add_edge(0, 2, [5, -1]) fails :unknown_node(2)
  expect network.add_edge(0, 1, [5]) fails :wrong_count(Miscount { expected: 2, given: 1 })
  expect network.add_edge(1, 1, [0, 0]) == 1
}

test "a bad window or refill is refused" {
  var network = Network.new([minutes, charge], 2)
  expect network.set_window(2, "minutes", low: 1) fails :unknown_node(2)
  expect network.set_window(1, "hours", low: 1) fails :unknown_resource("hours")
  expect network.set_window(1, "minutes", low: 2, high: 1) fails :empty_window
  expect network.set_refill(2, "charge", cap: 60) fails :unknown_node(2)
  expect network.set_refill(1, "fuel", cap: 60) fails :unknown_resource("fuel")
  expect network.set_refill(1, "charge", cap: 60, amount: -1) fails :negative_refill
}

test "a new window replaces the old one, and leaves the node's other rules alone" {
  var network = Network.new([minutes, charge], 1)
  network.set_refill(0, "charge", cap: 50, amount: 5)
  network.set_window(0, "charge", low: 3, high: 4)
  network.set_window(0, "charge", low: 7)
  network.set_window(0, "minutes", high: 9)
  expect network.nodes[0].stops == [
    Stop { window: Window { high: 9 } },
    Stop { window: Window { low: 7 }, refill: Refill { cap: 50, amount: 5 } },
  ]
}
