// Checks that a search spends no work on partial routes that it could have known were beaten.
import routes { Network, Resource }

// Each stage has a free road, and one that's as fast, with a deposit that's paid back twice over.
test "refunds on equally fast roads take one try for each edge, whichever resource is first" {
  names = each(["minutes", "cents"], ["cents", "minutes"])
  stages = 40
  var network = Network.new(names.map(name => Resource { name, better: :lower }), 2 * stages + 1)
  for stage in 0..stages {
    (node, deposit) = (2 * stage, 1 << (stages - stage))
    for (from, to, cents) in [(0, 2, 0), (0, 1, deposit), (1, 2, -2 * deposit)] {
      changes = names.map(name => if name == "cents" { cents } else { to - from })
      network.add_edge(node + from, node + to, changes)
    }
  }

  expect network.search(0, 2 * stages, [0, 0], work_limit: network.edges.size) is :complete([route])
    and route.nodes().size == network.node_count()
}
