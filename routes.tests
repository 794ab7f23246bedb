const minutes = Resource { name: "minutes", better: :lower }
const charge = Resource { name: "charge", better: :higher, limit: 0, cap: 60 }

test "resources need their own names, and room between the cap and the limit" {
  expect Network.new([minutes, charge, minutes], 1) fails :repeated_resource("minutes")
  expect Network.new([Resource { ..charge, limit: 61 }], 1) fails :cap_past_limit("charge")
  expect Network.new([Resource { ..minutes, limit: 0, cap: 1 }], 1) fails :cap_past_limit("minutes")
  expect Network.new([Resource { ..charge, limit: 60 }], 1).node_count() == 1
}

test "edges are numbered in order, and a bad one is refused" {
  var network = Network.new([minutes, charge], 2)
  expect network.add_edge(0, 1, [5, -1]) == 0
  expect network.add_edge(-1, 1, [5, -1]) fails :unknown_node(-1)
  expect network.add_edge(0, 2, [5, -1]) fails :unknown_node(2)
  expect network.add_edge(0, 1, [5]) fails :wrong_count(Miscount { expected: 2, given: 1 })
  expect network.add_edge(1, 1, [0, 0]) == 1
}

test "a bad window or refill is refused" {
  var network = Network.new([minutes, charge], 2)
  expect network.set_window(2, "minutes", low: 1) fails :unknown_node(2)
  expect network.set_window(1, "hours", low: 1) fails :unknown_resource("hours")
  expect network.set_window(1, "minutes", low: 2, high: 1) fails :empty_window
  expect network.set_refill(2, "charge", cap: 60) fails :unknown_node(2)
  expect network.set_refill(1, "fuel", cap: 60) fails :unknown_resource("fuel")
  expect network.set_refill(1, "charge", cap: 60, amount: -1) fails :negative_refill
}

test "a new window replaces the old one, and leaves the node's other rules alone" {
  var network = Network.new([minutes, charge], 1)
  network.set_refill(0, "charge", cap: 50, amount: 5)
  network.set_window(0, "charge", low: 3, high: 4)
  network.set_window(0, "charge", low: 7)
  network.set_window(0, "minutes", high: 9)
  expect network.nodes[0].stops == [
    Stop { window: Window { high: 9 } },
    Stop { window: Window { low: 7 }, refill: Refill { cap: 50, amount: 5 } },
  ]
}

// Home, a charger that opens at minute 50, and a beach.
fn road_past_a_charger() -> Network {
  var network = Network.new([minutes, charge], 3)
  network.add_edge(0, 1, [30, -25])
  network.add_edge(1, 2, [20, -40])
  network.set_window(1, "minutes", low: 50, high: 90)
  network.set_refill(1, "charge", cap: 60, amount: 35)
  network
}

test "a ledger shows each edge, wait and refill" {
  route = road_past_a_charger().follow(0, [0, 40], [0, 1]) else panic("it's within the limits")
  expect route.nodes() == [0, 1, 2] and route.edges() == [0, 1] and route.totals == [70, 10]
  expect route.steps[1].entries == [
    Entry { before: 0, change: 30, spilled: 0, arrival: 30, waited: 20, refilled: 0, after: 50 },
    Entry { before: 40, change: -25, spilled: 0, arrival: 15, waited: 0, refilled: 35, after: 50 },
  ]
}

test "a route that breaks a limit or a window anywhere can't be followed" {
  network = road_past_a_charger()
  expect network.follow(0, [0, 24], [0, 1]) is none
  expect network.follow(0, [0, 29], [0, 1]) is none
  expect network.follow(0, [61, 60], [0, 1]) is none
  expect network.follow(0, [0, -1], []) is none
}

test "the starting node's window and refill apply" {
  network = road_past_a_charger()
  expect network.follow(1, [0, 10], [])?.totals == [50, 45]
  expect network.follow(1, [91, 10], []) is none
}

test "a bad start or path is refused" {
  network = road_past_a_charger()
  expect network.follow(3, [0, 40], []) fails :unknown_node(3)
  expect network.follow(0, [0], []) fails :wrong_count(_)
  expect network.follow(0, [0, 61], []) fails :start_past_cap("charge")
  expect network.follow(0, [0, 40], [1]) fails :not_a_path
  expect network.follow(0, [0, 0], [0, 2]) fails :not_a_path
}

test "an amount that's too large is an error, unless the step breaks a limit anyway" {
  var network = Network.new([minutes, charge], 2)
  network.add_edge(0, 1, [Int.max_value(), -10])
  expect network.follow(0, [1, 10], [0]) fails :too_large("minutes")
  expect network.follow(0, [1, 9], [0]) is none
  expect network.follow(0, [0, 10], [0])?.totals == [Int.max_value(), 0]
}
