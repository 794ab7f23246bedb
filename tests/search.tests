// Checks a search that makes no choices, mostly by example.
import routes { Entry, Network, Resource, Route }
import /bench/grids { cents, charge, minutes }
import ./helpers { answer, network_of }

const battery = Resource { ..charge, cap: 10 }

fn best_routes(network: Network, from: Int, to: Int, start: [Int]) -> List<Route> {
  :complete(found) = network.search(from, to, start) else panic("there's no work limit")
  found
}

fn totals(found: [Route]) -> List<List<Int>> { found.map(route => route.totals) }

test "every trade-off is returned once, best first, and nothing that's beaten" {
  network = network_of(
    [(0, 1, [30, 1]), (0, 1, [10, 9]), (0, 1, [25, 8]), (0, 1, [10, 9]), (0, 1, [30, 2])],
    [minutes, cents],
    node_count: 2,
  )
  expect totals(best_routes(network, 0, 1, [0, 0])) == [[10, 9], [25, 8], [30, 1]]
}

test "a slower partial route is kept when only it has the charge to finish" {
  network = network_of(
    [(0, 1, [1, -8]), (0, 1, [9, -2]), (1, 2, [1, -5])],
    [minutes, battery],
    node_count: 3,
  )
  expect best_routes(network, 0, 2, [0, 10]).map(route => route.edges()) == [[1, 2]]
}

test "a route goes to a charger and back when it has to" {
  var network = network_of(
    [(0, 1, [5, -1]), (1, 0, [5, -1]), (0, 2, [1, -9])],
    [minutes, battery],
    node_count: 3,
  )
  network.set_refill(1, "charge", cap: 10)
  expect best_routes(network, 0, 2, [0, 2]).map(route => route.nodes()) == [[0, 1, 0, 2]]
}

test "a route may pass the goal and come back with more" {
  var network = network_of([(0, 1, [1, 0]), (1, 0, [1, -1])], [minutes, battery], node_count: 2)
  network.set_refill(1, "charge", cap: 10, amount: 4)
  expect totals(best_routes(network, 0, 0, [0, 2])) == [[0, 2], [2, 5], [4, 8], [6, 9]]
}

test "a wait wipes out the lead of a faster, dearer route" {
  var network =
    network_of([(0, 1, [10, 9]), (0, 1, [30, 1]), (0, 1, [41, 0])], [minutes, cents], node_count: 2)
  network.set_window(1, "minutes", low: 35, high: 40)
  expect totals(best_routes(network, 0, 1, [0, 0])) == [[35, 1]]
}

test "a window with only a low end turns away a battery that's too flat, before the refill" {
  var network =
    network_of([(0, 2, [1, 0, -50]), (0, 2, [9, 0, -30]), (2, 3, [1, 0, -10]), (3, 1, [1, 0, -10])])
  network.set_refill(3, "charge", cap: 100)
  network.set_window(3, "charge", low: 40)
  expect answer(network) == :complete([[3, 0, 90]])
  network.set_window(3, "charge", low: 41)
  expect answer(network) == :complete([[11, 0, 90]])
  network.set_window(3, "charge", low: 61)
  expect answer(network) == :complete([])
}

test "a new refill replaces the old one, and its amount too" {
  var network = network_of([(0, 1, [1, 0, -50])])
  network.set_refill(1, "charge", cap: 100, amount: 10)
  expect answer(network) == :complete([[1, 0, 60]])
  network.set_refill(1, "charge", cap: 80)
  expect answer(network) == :complete([[1, 0, 80]])
}

test "a refund beyond the cap is spilled, as a negative number" {
  network = network_of([(0, 1, [3, -10, -5])], [minutes, Resource { ..cents, cap: 0 }, charge])
  expect network.search(0, 1, [0, 4, 100]) is :complete([route])
    and route.totals == [3, 0, 95]
    and route.ledger()[1].entries[1]
      == Entry { before: 4, change: -10, spilled: -6, arrival: 0, waited: 0, refilled: 0, after: 0 }
}

test "a route is dropped even if the one that beats it is found later" {
  network = network_of([(0, 2, [1]), (0, 1, [5]), (1, 2, [-9])], [cents], node_count: 3)
  expect totals(best_routes(network, 0, 2, [0])) == [[-4]]
}

test "a loop that changes nothing is never taken" {
  network = network_of([(0, 0, [0]), (0, 1, [0]), (1, 0, [0])], [minutes], node_count: 2)
  expect best_routes(network, 0, 1, [0]).map(route => route.edges()) == [[1]]
}

test "there are no routes to a goal that's out of reach, or from a start past a limit" {
  network = network_of([(0, 1, [-6]), (2, 0, [0])], [battery], node_count: 3)
  expect best_routes(network, 0, 2, [10]).is_empty()
  expect best_routes(network, 0, 1, [5]).is_empty()
  expect best_routes(network, 0, 0, [-1]).is_empty()
}

test "with no resources, any one route will do" {
  network = network_of([(0, 1, []), (0, 1, []), (1, 0, [])], [], node_count: 2)
  expect best_routes(network, 0, 1, []).size == 1
}

test "a bad request is refused" {
  network = network_of([(0, 1, [Int.max_value(), 0])], [minutes, battery], node_count: 2)
  expect network.search(-1, 1, [0, 0]) fails :unknown_node(-1)
  expect network.search(0, 2, [0, 0]) fails :unknown_node(2)
  expect network.search(0, 1, [0]) fails :wrong_count(_)
  expect network.search(0, 1, [0, 11]) fails :start_past_cap("charge")
  expect network.search(0, 1, [1, 0]) fails :too_large("minutes")
}

test "a search is incomplete exactly when an edge was left untried" {
  network =
    network_of([(0, 1, [30, 1]), (0, 1, [10, 9]), (0, 1, [20, 5])], [minutes, cents], node_count: 2)
  expect network.search(0, 1, [0, 0], work_limit: 0) is :incomplete([])
  expect network.search(0, 1, [0, 0], work_limit: 2) is :incomplete(found)
    and totals(found) == [[10, 9], [30, 1]]
  expect network.search(0, 1, [0, 0], work_limit: 3) is :complete(all) and all.size == 3
  expect network.search(1, 1, [0, 0], work_limit: 0) is :complete([_])
}

test "a work limit stops a loop that gains forever" {
  network = network_of([(0, 0, [-1])], [cents], node_count: 1)
  expect network.search(0, 0, [0], work_limit: 50) is :incomplete(found)
    and totals(found) == [[-50]]
}

test "a shortened search heads for the goal, past side roads that are nearer" {
  var network = network_of([(0, 1, [1, 50]), (1, 2, [-1, 50])], [battery, minutes], node_count: 100)
  for node in 3..100 {
    before = if node == 3 { 0 } else { node - 1 }
    network.add_edge(before, node, [0, 1])
    network.add_edge(node, before, [0, 1])
  }

  expect network.search(0, 2, [5, 0], work_limit: 3) is :incomplete(found)
    and totals(found) == [[5, 100]]
}

test "a loop that could gain forever needs a work limit" {
  network =
    network_of([(0, 1, [1, 0]), (1, 2, [1, 4]), (2, 1, [1, -5])], [minutes, cents], node_count: 4)
  expect network.search(0, 2, [0, 0]) fails :needs_work_limit("cents")
  expect best_routes(network, 3, 3, [0, 0]).size == 1

  points = Resource { name: "points", better: :higher }
  expect network_of([(0, 0, [1])], [points], node_count: 1)
    .search(0, 0, [0]) fails :needs_work_limit("points")
}

test "a gaining loop needs no work limit if a cap or another resource's limit ends it" {
  capped = network_of([(0, 0, [-2])], [Resource { ..cents, cap: -7 }], node_count: 1)
  expect totals(best_routes(capped, 0, 0, [0])) == [[-7]]

  timed = network_of([(0, 0, [1, -5])], [Resource { ..minutes, limit: 2 }, cents], node_count: 1)
  expect totals(best_routes(timed, 0, 0, [0, 0])) == [[0, 0], [1, -5], [2, -10]]
}

test "a limit doesn't end a loop that never spends its resource, or that refills it" {
  timed = network_of(
    [(0, 1, [1, 0]), (1, 1, [0, -1])],
    [Resource { ..minutes, limit: 2 }, cents],
    node_count: 2,
  )
  expect timed.search(0, 1, [0, 0]) fails :needs_work_limit("cents")

  var charged = network_of([(0, 0, [-1, -1])], [battery, cents], node_count: 1)
  charged.set_refill(0, "charge", cap: 10)
  expect charged.search(0, 0, [10, 0]) fails :needs_work_limit("cents")
}

type Node = Int where 0 <= it < 5
type Change = Int where -2 <= it <= 6

test "a work limit is needed exactly when the start leads to a gaining loop" (
  edges: List<(Node, Node, Change)>,
) {
  network = network_of(
    edges.map(((from, to, change)) => (Int(from), Int(to), [Int(change)])),
    [cents],
    node_count: 5,
  )

  // A best path that still gets cheaper after as many rounds as there are nodes has such a loop.
  var costs: List<Int?> = [0, none, none, none, none], is_falling = false
  for _ in 0..5 {
    is_falling = false
    for (from, to, change) in edges {
      if costs[from] is some(cost) and cost + change < (costs[to] else Int.max_value()) {
        costs[to] = cost + change
        is_falling = true
      }
    }
  }

  if is_falling {
    expect network.search(0, 4, [0]) fails :needs_work_limit("cents")
  } else {
    expect best_routes(network, 0, 4, [0]).first().map(route => route.totals[0]) == costs[4]
  }
}
