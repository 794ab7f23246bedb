// Checks that a search spends its work on reaching the goal.
import routes { Network, Resource }
import /bench/grids { cents, charge, minutes }
import ./helpers { answer, network_of, search_within, with_ladder }

const no_battery: List<Resource> = [minutes, cents]

test "a dead end doesn't keep a search incomplete, even if it has a loop that pays" {
  var network = with_ladder(network_of([(0, 1, [1 << 50, 1 << 50]), (0, 2, [1, 1])], no_battery))
  expect answer(network, work_limit: 1000) == :complete([[1 << 50, 1 << 50]])
  network.add_edge(2, 2, [1, -1])
  expect answer(network, work_limit: 1000) == :complete([[1 << 50, 1 << 50]])
  expect answer(network) fails :needs_work_limit("cents")
}

test "a step in a dead end isn't tried, so it can't be too large" {
  network = network_of([(0, 1, [5, 5]), (0, 2, [1, 1]), (2, 3, [Int.max_value(), 0])], no_battery)
  expect answer(network) == :complete([[5, 5]])
}

test "a partial route that's already worse than a route to the goal is set aside" {
  network = with_ladder(network_of([(0, 1, [5, 5]), (0, 2, [6, 6]), (42, 1, [0, 0])], no_battery))
  expect answer(network, work_limit: 1000) == :complete([[5, 5]])
}

test "a partial route that's worse for now goes on if a refund may follow" {
  network =
    network_of([(0, 1, [5, 5]), (0, 2, [6, 6]), (2, 3, [1, 1]), (3, 1, [1, -7])], no_battery)
  expect answer(network) == :complete([[5, 5], [8, 0]])
}

test "a route goes on past the goal if a refill may follow" {
  var network =
    network_of([(0, 1, [5, -60]), (1, 2, [2, -10]), (2, 1, [2, -10])], [minutes, charge])
  network.set_refill(2, "charge", cap: 100)
  expect answer(network) == :complete([[5, 40], [9, 90]])
}

test "a paying loop that takes no time doesn't leave a shortened search with nothing" {
  network =
    network_of([(0, 0, [0, -1]), (0, 1, [1, 0]), (1, 2, [1, 0]), (2, 3, [1, 0])], no_battery)
  expect answer(network, work_limit: 1000, to: 3) is :incomplete([[3, paid]]) and paid <= 0
  expect answer(network, work_limit: 2, to: 3) == :incomplete([])
}

// One way is too slow, and the other takes too much charge. So neither resource alone shows that
// the shortcut is blocked.
fn add_blocked_shortcut(edit network: Network, from: Int, to: Int, too_slow: Int) {
  network.add_edge(from, to, [too_slow, 0, 0])
  network.add_edge(from, to, [0, 0, -101])
}

test "a paying loop beside a blocked shortcut doesn't hide the long way round" {
  var network = Network.new([minutes, cents, charge], 11)
  network.add_edge(0, 2, [0, 0, 0])
  network.add_edge(2, 2, [0, -1, 0])
  add_blocked_shortcut(edit network, 2, 10, too_slow: 1)
  network.add_edge(10, 1, [0, 0, 0])
  network.set_window(10, "minutes", high: 0)
  way = [0, 3, 4, 5, 6, 7, 8, 9, 1]
  for at in 1..way.size { network.add_edge(way[at - 1], way[at], [1, 0, 0]) }
  expect answer(network, work_limit: 100) == :incomplete([[8, 0, 100]])
}

// Only the dearest way up the ladder is in time, and each rung has a shortcut that's blocked.
test "looking for a first route in vain leaves half of the work for the best ones" {
  closes = 1 << 41
  var network = with_ladder(network_of([(0, 2, [0, 0, 0]), (42, 1, [closes, 0, 0])]))
  for node in 2..=42 {
    add_blocked_shortcut(edit network, node, 1, too_slow: closes + 1)
  }

  network.set_window(1, "minutes", high: closes)
  expect answer(network, work_limit: 2 * network.edges.size)
    == :incomplete([[closes, (1 << 40) - 1, 100]])
}

test "a partial route that's sure to be too late is set aside, even beside a loop that pays" {
  var network = with_ladder(
    network_of([(0, 2, [0, 0]), (42, 1, [0, 0]), (0, 3, [1, 0]), (3, 3, [1, -1])], no_battery)
  )
  network.set_window(1, "minutes", high: 0)
  expect search_within(network, 1, [0, 0], network.edges.size) is :complete([route])
    and route.totals == [0, (1 << 40) - 1]
}

test "a search that goes straight to the goal spends nothing more on a first route" {
  network = network_of([(0, 2, [1, 1]), (2, 3, [1, 1]), (3, 1, [1, 1])], no_battery)
  expect answer(network, work_limit: 3) == :complete([[3, 3]])
}
