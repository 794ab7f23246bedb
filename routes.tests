const minutes = Resource { name: "minutes", better: :lower }
const charge = Resource { name: "charge", better: :higher, limit: 0, cap: 60 }

test "resources need their own names, and room between the cap and the limit" {
  expect Network.new([minutes, charge, minutes], 1) fails :repeated_resource("minutes")
  expect Network.new([Resource { ..charge, limit: 61 }], 1) fails :cap_past_limit("charge")
  expect Network.new([Resource { ..minutes, limit: 0, cap: 1 }], 1) fails :cap_past_limit("minutes")
  expect Network.new([Resource { ..charge, limit: 60 }], 1).node_count() == 1
}

test "edges are numbered in order, and a bad one is refused" {
  var network = Network.new([minutes, charge], 2)
  expect network.add_edge(0, 1, [5, -1]) == 0
  expect network.add_edge(-1, 1, [5, -1]) fails :unknown_node(-1)
  expect network.add_edge(0, 2, [5, -1]) fails :unknown_node(2)
  expect network.add_edge(0, 1, [5]) fails :wrong_count(Miscount { expected: 2, given: 1 })
  expect network.add_edge(1, 1, [0, 0]) == 1
}

test "a bad window or refill is refused" {
  var network = Network.new([minutes, charge], 2)
  expect network.set_window(2, "minutes", low: 1) fails :unknown_node(2)
  expect network.set_window(1, "hours", low: 1) fails :unknown_resource("hours")
  expect network.set_window(1, "minutes", low: 2, high: 1) fails :empty_window
  expect network.set_refill(2, "charge", cap: 60) fails :unknown_node(2)
  expect network.set_refill(1, "fuel", cap: 60) fails :unknown_resource("fuel")
  expect network.set_refill(1, "charge", cap: 60, amount: -1) fails :negative_refill
}

test "a new window replaces the old one, and leaves the node's other rules alone" {
  var network = Network.new([minutes, charge], 1)
  network.set_refill(0, "charge", cap: 50, amount: 5)
  network.set_window(0, "charge", low: 3, high: 4)
  network.set_window(0, "charge", low: 7)
  network.set_window(0, "minutes", high: 9)
  expect network.nodes[0].stops == [
    Stop { window: Window { high: 9 } },
    Stop { window: Window { low: 7 }, refill: Refill { cap: 50, amount: 5 } },
  ]
}

// Home, a charger that opens at minute 50, and a beach.
fn road_past_a_charger() -> Network {
  var network = Network.new([minutes, charge], 3)
  network.add_edge(0, 1, [30, -25])
  network.add_edge(1, 2, [20, -40])
  network.set_window(1, "minutes", low: 50, high: 90)
  network.set_refill(1, "charge", cap: 60, amount: 35)
  network
}

fn Network.only_route(self, from: Int, to: Int, start: [Int]) -> Route? {
  :complete(found) = @search(from, to, start) else panic("there's no work limit")
  expect found.size <= 1
  found.first()
}

test "a ledger shows each edge, wait and refill" {
  route = road_past_a_charger().only_route(0, 2, [0, 40]) else panic("it's within the limits")
  expect route.nodes() == [0, 1, 2] and route.edges() == [0, 1] and route.totals == [70, 10]
  expect route.ledger()[1].entries == [
    Entry { before: 0, change: 30, spilled: 0, arrival: 30, waited: 20, refilled: 0, after: 50 },
    Entry { before: 40, change: -25, spilled: 0, arrival: 15, waited: 0, refilled: 35, after: 50 },
  ]
}

test "a route that breaks a limit or a window anywhere isn't returned" {
  network = road_past_a_charger()
  expect network.only_route(0, 2, [0, 24]) is none
  expect network.only_route(0, 2, [0, 29]) is none
  expect network.only_route(0, 2, [61, 60]) is none
  expect network.only_route(0, 0, [0, -1]) is none
}

test "the starting node's window and refill apply" {
  network = road_past_a_charger()
  expect network.only_route(1, 1, [0, 10])?.totals == [50, 45]
  expect network.only_route(1, 1, [91, 10]) is none
}

test "a bad start is refused" {
  network = road_past_a_charger()
  expect network.only_route(3, 3, [0, 40]) fails :unknown_node(3)
  expect network.only_route(0, 0, [0]) fails :wrong_count(_)
  expect network.only_route(0, 0, [0, 61]) fails :start_past_cap("charge")
}

test "an amount that's too large is an error, unless the step breaks a limit anyway" {
  var network = Network.new([minutes, charge], 2)
  network.add_edge(0, 1, [Int.max_value(), -10])
  expect network.only_route(0, 1, [1, 10]) fails :too_large("minutes")
  expect network.only_route(0, 1, [1, 9]) is none
  expect network.only_route(0, 1, [0, 10])?.totals == [Int.max_value(), 0]
}

test "routes share their steps, so the work limit bounds their memory" {
  var network = Network.new([minutes, Resource { name: "euros", better: :lower }], 1)
  network.add_edge(0, 0, [1, -1])
  :incomplete(found) = network.search(0, 0, [0, 0], work_limit: 4000) else panic("it never ends")
  expect found.size == 4001 and found[4000].visits.size == 4001
  expect found[0].ledger().size == 1 and found[4000].ledger().size == 4001
}
