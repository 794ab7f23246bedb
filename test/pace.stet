// Times the parts of a search that no work limit counts. Each search is compared with one
// of the same size that has little of that part to do, so the machine's speed doesn't matter.
import random
import routes { Choices, Counted, Finish, Network, Resource }
import /bench/grids { cents, minutes }

// Unlike the grids' charge, this has no limit or cap.
const charge = Resource { name: "charge", better: :higher }

fn time_of(
  network: Network,
  to: Int,
  work_limit: Size?,
  choices: Choices = Choices.new(),
) -> Duration {
  began = Clock.monotonic()
  _ = network.search(0, to, network.resources.map(_ => 0), work_limit, choices)
  Clock.monotonic() - began
}

// This leaves room for a busy machine. Quadratic work takes hundreds of times as long.
fn keeps_pace(what: Str, time: Duration, usual: Duration) -> Bool {
  Console.print("{what}: {time.ms()} ms, against {usual.ms()} ms")
  time < usual * 20 + 2s
}

type Street = one_way | two_way | ring | with_bypasses
type EdgeOrder = forward | backward | shuffled

// A depot has a road to every few stops on a street that pays for each block. No loop pays.
fn paying_street(stops: Size, street: Street, order: EdgeOrder, spacing: Size) -> Network {
  var edges = List<(Int, Int, [Int; 2])>(), rng = random.new(1)
  for stop in 1..=stops {
    if stop % spacing == 0 { edges.push((0, stop, [2 * (stops - stop) + 1, 0])) }
  }

  for stop in 1..stops {
    edges.push((stop + 1, stop, [1, -1]))
    if street is :two_way { edges.push((stop, stop + 1, [1, 1 + rng.below(2)])) }
    if street is :with_bypasses {
      blocks = min(1 + rng.below(50), stops - stop)
      edges.push((stop + blocks, stop, [blocks, -rng.below(blocks)]))
    }
  }

  if street is :ring { edges.push((1, 0, [1, stops])) }
  if order is :backward { edges.reverse() }
  if order is :shuffled { rng.shuffle(edit edges) }
  var network = Network.new([minutes, cents], stops + 1)
  for (from, to, changes) in edges { network.add_edge(from, to, changes) }
  network
}

// A search only checks for gaining loops if it has no work limit.
fn count_slow_loop_checks() -> Size {
  var slow = 0
  for street in Street.all {
    for order in EdgeOrder.all {
      for spacing in [1, 4] {
        network = paying_street(50_000, street, order, spacing)
        (time, usual) = (time_of(network, 1, none), time_of(network, 1, 1 << 40))
        if not keeps_pace("{street}, {order}, every {spacing}", time, usual) { slow += 1 }
      }
    }
  }

  slow
}

// Where a search's trade-offs come from. Either way, each try makes a new one.
type Source = laps | shuffled_roads

const tries = 50_000

// Returns how long the search took. With a refill, even out of reach, every resource can improve.
fn time_trade_offs(source: Source, changes: [Int], has_refill: Bool = false) -> Duration {
  var network = Network.new([minutes, cents, charge][..changes.size], 3), rng = random.new(1)
  if has_refill {
    for name in ["minutes", "cents"] { network.set_refill(2, name, cap: 0) }
  }

  if source is :laps {
    network.add_edge(0, 0, changes)
    return time_of(network, 0, tries)
  }

  var multiples = List.filled_by(tries, at => at)
  rng.shuffle(edit multiples)
  for at, multiple in multiples {
    var road = changes.map(change => change * multiple)
    if road.size == 3 { road[0] = at }  // So the other two come up in no order.
    network.add_edge(0, 1, road)
  }

  time_of(network, 1, tries)
}

fn count_slow_comparisons() -> Size {
  mixes: List<(List<Int>, Bool)> = [
    ([1, -1], true),
    ([-1, 1], true),
    ([1, 1, 1], false),
    ([1, -1, -1], false),
  ]
  var slow = 0
  for source in Source.all {
    for (changes, has_refill) in mixes {
      (time, usual) =
        (time_trade_offs(source, changes, has_refill), time_trade_offs(source, [1, -1]))
      if not keeps_pace("{source} of {changes}", time, usual) { slow += 1 }
    }
  }

  slow
}

// Each road is a trade-off in its last two resources, so every one of them is returned.
fn crowded_roads(count: Size) -> Network {
  var network = Network.new([minutes, cents, charge], 2), rng = random.new(1)
  var prices = List.filled_by(count, at => at)
  rng.shuffle(edit prices)
  for at, price in prices { network.add_edge(0, 1, [at, price, price - count]) }
  network
}

fn count_slow_choices() -> Size {
  network = crowded_roads(tries)
  var slow = 0
  lists: List<List<Text>> = [["cents", "charge"], ["charge", "cents", "minutes"]]
  for names in lists {
    counting = names.map(resource => Counted { resource })
    choices = Choices.new(counting, [Finish { resource: "minutes", worst: tries }])
    (time, usual) = (time_of(network, 1, tries, choices), time_of(network, 1, tries))
    if not keeps_pace("counting {names}", time, usual) { slow += 1 }
  }

  slow
}

// A long road whose bypasses save edges, and cost more in every resource. So there are many numbers
// of edges to each node. Since there's a charger, the search covers all of the road, wherever the
// goal is.
fn bypassed_road(edit rng: random.Rng, resources: [Resource]) -> Network {
  length = 6000
  var network = Network.new(resources, length + 1)
  for node in 0..length {
    blocks = min(2 + rng.below(3), length - node)
    for (to, loss) in [(node + 1, 1), (node + blocks, blocks + 1 + rng.below(2))] {
      changes = resources.map(resource => if resource == charge { 0 } else { loss })
      network.add_edge(node, to, changes)
      network.add_edge(to, node, changes)
    }
  }

  network.set_refill(0, "charge", cap: 100)
  network
}

// The best route to a node takes that many edges, so none of these limits changes the answer.
fn count_slow_edge_limits() -> Size {
  var rng = random.new(1), slow = 0
  lists: List<List<Resource>> = [[minutes, charge], [charge, cents], [minutes, cents, charge]]
  for resources in lists {
    network = bypassed_road(edit rng, resources)
    for to in [6000, 2000 + rng.below(2000)] {
      usual = time_of(network, to, none)
      for edge_limit in [to, to + 1 + rng.below(to), 1_000_000_000] {
        time = time_of(network, to, none, Choices.new(edge_limit: edge_limit))
        if not keeps_pace("node {to} in at most {edge_limit} edges", time, usual) { slow += 1 }
      }
    }
  }

  // Here no partial route has fewer edges than another, but there are many to compare.
  crowded = crowded_roads(2 * tries)
  time = time_of(crowded, 1, none, Choices.new(edge_limit: 2))
  if not keeps_pace("roads of one edge", time, time_of(crowded, 1, none)) { slow += 1 }
  slow
}

fn main() -> u8 {
  slow = count_slow_loop_checks()
    + count_slow_comparisons()
    + count_slow_choices()
    + count_slow_edge_limits()
  if slow == 0 { 0 } else { 1 }
}
