// The benchmark's resources and grids, which the tests and the scripts in test/ use too.
import random
import routes { Counted, Network, Resource }

pub const minutes = Resource { name: "minutes", better: :lower }
pub const cents = Resource { name: "cents", better: :lower }
pub const charge = Resource { name: "charge", better: :higher, limit: 0, cap: 100 }

pub const time_and_money: List<Counted> = [
  Counted { resource: "minutes" },
  Counted { resource: "cents" },
]

// A square of two-way streets with random costs. With charge, one node in ten is a charger. The
// `spare` nodes come last, and have no edges.
pub fn grid(side: Size, resources: [Resource], spare: Size = 0) -> Network {
  var network = Network.new(resources, side * side + spare), rng = random.new(1)
  for node in 0..side * side {
    for next in [node + 1, node + side] {
      if next >= side * side or (next == node + 1 and next % side == 0) { continue }
      changes =
        resources.map(resource => (1 + rng.below(20)) * if resource == charge { -1 } else { 1 })
      network.add_edge(node, next, changes)
      network.add_edge(next, node, changes)
    }

    if resources.has(charge) and rng.below(10) == 0 { network.set_refill(node, "charge", cap: 100) }
  }

  network
}
