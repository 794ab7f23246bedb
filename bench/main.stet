// Times the search on large networks.
import random
import routes { Network, Resource }

const minutes = Resource { name: "minutes", better: :lower }
const cents = Resource { name: "cents", better: :lower }
const charge = Resource { name: "charge", better: :higher, limit: 0, cap: 100 }

// A square of two-way streets with random costs. With charge, one node in ten is a charger.
fn grid(side: Size, resources: [Resource]) -> Network {
  var network = Network.new(resources, side * side), rng = random.new(1)
  for node in 0..side * side {
    for next in [node + 1, node + side] {
      if next >= side * side or (next == node + 1 and next % side == 0) { continue }
      changes =
        resources.map(resource => (1 + rng.below(20)) * if resource == charge { -1 } else { 1 })
      network.add_edge(node, next, changes)
      network.add_edge(next, node, changes)
    }

    if resources.has(charge) and rng.below(10) == 0 { network.set_refill(node, "charge", cap: 100) }
  }

  network
}

// The worst case: no route beats any other, so there are 2^rungs of them.
fn ladder(rungs: Size) -> Network {
  var network = Network.new([minutes, cents], rungs + 1)
  for rung in 0..rungs {
    network.add_edge(rung, rung + 1, [1 << rung, 0])
    network.add_edge(rung, rung + 1, [0, 1 << rung])
  }

  network
}

// Each lap earns a cent, so every number of laps is a trade-off, and the ledgers get very long.
fn paying_loop() -> Network {
  var network = Network.new([minutes, cents], 1)
  network.add_edge(0, 0, [1, -1])
  network
}

fn measure(title: Str, network: Network, work_limit: Size? = none) {
  start = network.resources.map(resource => resource.cap else 0)
  began = Clock.monotonic()
  summary = match network.search(0, network.node_count() - 1, start, work_limit) {
    :complete(found) => "{found.size} routes"
    :incomplete(found) => "{found.size} routes, incomplete"
  }

  Console.print("{title}: {summary}, in {(Clock.monotonic() - began).ms()} ms")
}

fn main() {
  measure("1,000,000 nodes, 1 resource", grid(1000, [minutes]))
  measure("10,000 nodes, 2 resources", grid(100, [minutes, cents]))
  measure("3,600 nodes, 3 resources", grid(60, [charge, minutes, cents]))
  measure("90,000 nodes, 2 resources, limited", grid(300, [minutes, cents]), 1_000_000)
  measure("90,000 nodes, 3 resources, limited", grid(300, [charge, minutes, cents]), 1_000_000)
  measure("a ladder of 16 rungs", ladder(16))
  measure("a loop that pays, limited", paying_loop(), 1_000_000)
}
