// Times the parts of a search that its work limit doesn't count. Each search is compared with one
// of the same size that has little of that part to do, so the machine's speed doesn't matter.
import random
import routes { Network, Resource }

const minutes = Resource { name: "minutes", better: :lower }
const cents = Resource { name: "cents", better: :lower }
const charge = Resource { name: "charge", better: :higher }

fn time_of(network: Network, to: Int, work_limit: Size?) -> Duration {
  began = Clock.monotonic()
  _ = network.search(0, to, network.resources.map(_ => 0), work_limit)
  Clock.monotonic() - began
}

// This leaves room for a busy machine. Quadratic work takes hundreds of times as long.
fn keeps_pace(what: Str, time: Duration, usual: Duration) -> Bool {
  Console.print("{what}: {time.ms()} ms, against {usual.ms()} ms")
  time < usual * 20 + 2s
}

type Street = one_way | two_way | ring | with_bypasses
type EdgeOrder = forward | backward | shuffled

// A depot has a road to every few stops on a street that pays for each block. No loop pays.
fn paying_street(stops: Size, street: Street, order: EdgeOrder, spacing: Size) -> Network {
  var edges = List<(Int, Int, [Int; 2])>(), rng = random.new(1)
  for stop in 1..=stops {
    if stop % spacing == 0 { edges.push((0, stop, [2 * (stops - stop) + 1, 0])) }
  }

  for stop in 1..stops {
    edges.push((stop + 1, stop, [1, -1]))
    if street is :two_way { edges.push((stop, stop + 1, [1, 1 + rng.below(2)])) }
    if street is :with_bypasses {
      blocks = min(1 + rng.below(50), stops - stop)
      edges.push((stop + blocks, stop, [blocks, -rng.below(blocks)]))
    }
  }

  if street is :ring { edges.push((1, 0, [1, stops])) }
  if order is :backward { edges.reverse() }
  if order is :shuffled { rng.shuffle(edit edges) }
  var network = Network.new([minutes, cents], stops + 1)
  for (from, to, changes) in edges { network.add_edge(from, to, changes) }
  network
}

// A search only checks for gaining loops if it has no work limit.
fn count_slow_loop_checks() -> Size {
  var slow = 0
  for street in Street.all {
    for order in EdgeOrder.all {
      for spacing in [1, 4] {
        network = paying_street(50_000, street, order, spacing)
        (time, usual) = (time_of(network, 1, none), time_of(network, 1, 1 << 40))
        if not keeps_pace("{street}, {order}, every {spacing}", time, usual) { slow += 1 }
      }
    }
  }

  slow
}

// Every number of laps is a trade-off.
fn laps(resources: [Resource], changes: [Int]) -> Network {
  var network = Network.new(resources, 2)
  network.add_edge(0, 0, changes)
  network
}

fn count_slow_comparisons() -> Size {
  tries = 50_000
  usual = time_of(laps([minutes, cents], [1, -1]), 0, tries)
  time = time_of(laps([minutes, cents, charge], [1, 1, 1]), 0, tries)
  if keeps_pace("laps of a paid charger", time, usual) { 0 } else { 1 }
}

fn main() -> u8 {
  if count_slow_loop_checks() + count_slow_comparisons() == 0 { 0 } else { 1 }
}
