// Checks an edge limit, by example.
import routes { Choices, Counted, Finish, Network }
import ./helpers { answer, network_of, with_ladder }

fn at_most(edge_limit: Size) -> Choices { Choices.new(edge_limit: edge_limit) }

// There's a way of one edge, one of two and one of three, and each is cheaper than the last.
fn three_ways() -> Network {
  network_of([
    (0, 1, [30, 90, -50]),
    (0, 2, [20, 20, -25]),
    (2, 1, [20, 30, -25]),
    (0, 3, [20, 5, -20]),
    (3, 4, [20, 5, -20]),
    (4, 1, [20, 5, -10]),
  ])
}

test "only routes that are short enough are returned, and the limit is inclusive" {
  expect answer(three_ways(), each(at_most(3), at_most(1_000_000_000), Choices.new()))
    == :complete([[30, 90, 50], [40, 50, 50], [60, 15, 50]])
  expect answer(three_ways(), at_most(2)) == :complete([[30, 90, 50], [40, 50, 50]])
  expect answer(three_ways(), at_most(1)) == :complete([[30, 90, 50]])
  expect answer(three_ways(), at_most(0)) == :complete([])
}

test "an edge limit works with what counts, a finish and a work limit" {
  expect answer(three_ways(), Choices.new([Counted { resource: "cents" }], edge_limit: 2))
    == :complete([[40, 50, 50]])
  expect answer(
    three_ways(),
    Choices.new(finish: [Finish { resource: "cents", worst: 49 }], edge_limit: 2),
  ) == :complete([])
  expect answer(three_ways(), at_most(2), work_limit: 0) == :incomplete([])
}

test "a limit of 0 allows staying put, which takes no work" {
  expect answer(three_ways(), at_most(0), work_limit: 0, to: 0) == :complete([[0, 0, 100]])
}

test "fewer edges doesn't make a route better, and one that's too long beats nothing" {
  network = network_of([(0, 1, [50, 50, -30]), (0, 2, [10, 10, -10]), (2, 1, [10, 10, -10])])
  expect answer(network, at_most(2)) == :complete([[20, 20, 80]])
  expect answer(network, at_most(1)) == :complete([[50, 50, 70]])
}

test "a worse partial route goes on if a better one has used more edges" {
  drain = each(0, 1)
  hop: List<Int> = [1, 1, -drain]
  network = network_of([(0, 2, hop), (2, 3, hop), (0, 3, [9, 9, -9]), (3, 1, hop)])
  expect answer(network, at_most(2)) == :complete([[10, 10, 91 - drain]])
  expect answer(network, at_most(3)) == :complete([[3, 3, 100 - 3 * drain]])
}

test "a detour to meet the finish counts each of its edges, but not its refill" {
  var network = network_of([(0, 1, [5, 0, -60]), (1, 2, [2, 0, -10]), (2, 1, [2, 0, -10])])
  network.set_refill(2, "charge", cap: 100)
  finish: List<Finish> = [Finish { resource: "charge", worst: 50 }]
  expect network.search(0, 1, [0, 0, 100], choices: Choices.new(finish: finish, edge_limit: 3))
      is :complete([route])
    and route.totals == [9, 0, 90]
    and route.nodes() == [0, 1, 2, 1]
  expect answer(network, Choices.new(finish: finish, edge_limit: 2)) == :complete([])
}

test "an edge limit ends a loop that pays, so there's no need for a work limit" {
  network = network_of([(0, 0, [1, -1, 0]), (0, 1, [5, 5, 0])])
  expect answer(network, at_most(3)) == :complete([[5, 5, 100], [6, 4, 100], [7, 3, 100]])
  expect answer(network, Choices.new()) fails :needs_work_limit("cents")
}

test "a route that has used all its edges costs no work, so its next step can't be too large" {
  network = network_of([(0, 1, [5, 0, 0]), (1, 1, [Int.max_value(), -1, -1])])
  expect answer(network, at_most(1), work_limit: 1) == :complete([[5, 0, 100]])
  expect answer(network, at_most(2)) fails :too_large("minutes")
}

test "a route sets aside a worse partial route that has fewer edges" {
  network = network_of([
    (0, 2, [1, 1, 0]),
    (2, 1, [1, 1, 0]),
    (0, 3, [1, 5, 0]),
    (3, 4, [2, 0, 0]),
    (4, 1, [0, 0, 0]),
  ])
  expect answer(network, at_most(3), work_limit: 3) == :complete([[2, 2, 100]])
}

test "a partial route that's too far from the goal for its edges is set aside" {
  network = network_of([(0, 1, [9, 9, 0]), (0, 2, [1, 1, 0]), (2, 3, [1, 1, 0]), (3, 1, [1, 1, 0])])
  expect answer(network, at_most(2), work_limit: 2) == :complete([[9, 9, 100]])
  expect answer(network, at_most(1), work_limit: 0, to: 3) == :complete([])
}

// Loops that pay hold the search at its start. Shortcuts that take too much charge draw the scout
// to node 3 by a way that's better, and one edge too long.
test "the hunt for a first route goes on from a node again if it gets there in fewer edges" {
  var network = network_of([(0, 4, [9, 9, -9]), (4, 3, [9, 9, -9])])
  for (from, to) in [(0, 2), (2, 5), (5, 3), (3, 6), (6, 7), (7, 1), (8, 1)] {
    network.add_edge(from, to, [1, 0, 0])
  }

  for (from, to) in [(2, 1), (5, 1), (3, 8)] { network.add_edge(from, to, [1, 0, -101]) }
  for gain in 1..=10 { network.add_edge(0, 0, [0, -gain, -gain]) }
  expect answer(network, at_most(5), work_limit: 200) == :incomplete([[21, 18, 82]])
}

// Each of nodes 0 to 29 has a road to every later one, which costs more for each node that it
// skips. So a trial search begins, and takes 29 edges to the last of them. A charger keeps it
// going.
fn with_bypasses(node_count: Size) -> Network {
  var network = network_of([], node_count: node_count)
  for from in 0..30 {
    for to in from + 1..30 { network.add_edge(from, to, [2 * (to - from) - 1, 0, 0]) }
  }

  network.set_refill(0, "charge", cap: 100)
  network
}

test "a search isn't held up by endless trade-offs that take too many edges" {
  var network = with_ladder(with_bypasses(71), foot: 30)
  network.add_edge(0, 30, [0, 0, 0])
  network.add_edge(70, 29, [0, 0, 0])
  expect answer(network, at_most(20), to: 29) == :complete([[38, 0, 100]])
}

test "a step that's too large doesn't fail a search if it takes too many edges to get there" {
  var network = with_bypasses(71)
  network.add_edge(0, 30, [0, 0, 0])
  for node in 30..69 { network.add_edge(node, node + 1, [0, 0, 0]) }
  network.add_edge(69, 70, [0, Int.max_value(), 0])
  network.add_edge(70, 29, [0, 1, 0])
  expect answer(network, at_most(40), to: 29) == :complete([[29, 0, 100]])
  expect answer(network, Choices.new(), to: 29) fails :too_large("cents")
}

// A road from node 0 to node 40, where skipping a node saves an edge and costs a minute.
fn road_with_skips() -> Network {
  var network = network_of([])
  for node in 0..40 {
    network.add_edge(node, node + 1, [1, 0, 0])
    if node + 2 <= 40 { network.add_edge(node, node + 2, [3, 0, 0]) }
  }

  network.set_refill(0, "charge", cap: 100)
  network
}

test "a route skips just as many nodes as the edge limit makes it" {
  expect answer(road_with_skips(), at_most(40), to: 40) == :complete([[40, 0, 100]])
  expect answer(road_with_skips(), at_most(39), to: 40) == :complete([[41, 0, 100]])
  expect answer(road_with_skips(), at_most(20), to: 40) == :complete([[60, 0, 100]])
  expect answer(road_with_skips(), at_most(19), to: 40) == :complete([])
}

test "a step that's too large fails a search that tries it, though a trial met it first" {
  var network = road_with_skips()
  network.add_edge(20, 41, [0, Int.max_value(), 0])
  network.add_edge(41, 42, [0, 1, 0])
  network.add_edge(42, 40, [0, 0, 0])
  expect answer(network, at_most(1000), to: 40) fails :too_large("cents")
  expect answer(network, at_most(11), to: 40) == :complete([])
}
