// Why a partial route that's outside a leeway can't help: every step from it that keeps to the
// limits ends outside that leeway too, and what's outside it at the goal misses the finish.
part of routes

// Whether the start of an edge allows all that could be allowed at its end.
spec fn Network.passes_back(self, edge: Edge, worst: [Int?], r: Size) -> Bool {
  opaque
  r < @resources.size
    and r < edge.changes.size
    and worst.size == @nodes.size
    and edge.from < worst.size
    and edge.to < worst.size
    and @resources[r].passes_back(
      edge.changes[r],
      @stop(edge.to, r),
      worst[edge.to],
      worst[edge.from],
    )
}

// Whether a node is queued with the cost that it has now.
spec fn is_queued(node: Size, worst: [Int?], queued: [(Int, Size)]) -> Bool {
  node < worst.size and worst[node] is some(cost) and queued.has((cost, node))
}

spec fn Leeway.suits(self, network: Network, goal: Size, finish: [Bound]) -> Bool {
  @at < network.resources.size
    and @better == network.resources[@at].better
    and @worst.size == network.nodes.size
    and (every edge in network.edges { network.passes_back(edge, @worst, @at) })
    and goal < @worst.size
    and @worst[goal] is some(last)
    and (last == any_cost
      or any bound in finish { bound.at == @at and @better.is_within(bound.worst, last) })
}

spec fn Leeway.rules_out(self, position: Position) -> Bool {
  position.node < @worst.size
    and @at < position.amounts.size
    and not @better.is_within(position.amounts[@at], @worst[position.node])
}

spec fn Goal.is_hopeless(self, position: Position) -> Bool {
  opaque
  any leeway in @leeways { leeway.rules_out(position) }
}

proof fn worse_is_hopeless(network: Network, goal: Goal, label: Label, position: Position) {
  require goal.suits(network), label.node == position.node
  require network.is_no_worse(label.amounts, position.amounts)
  claim if goal.is_hopeless(label.position()) { goal.is_hopeless(position) }
}

proof fn hopeless_stays_hopeless(network: Network, goal: Goal, before: Position, id: Size) {
  spec edge = network.edges[id]

  require goal.suits(network), id < network.edges.size, network.edges[id].from == before.node

  claim if goal.is_hopeless(before)
      and network.entered(edge.to, before.amounts, edge.changes, before.edge_count + 1)
        is some(next) {
    goal.is_hopeless(next)
  }

  if network.entered(edge.to, before.amounts, edge.changes, before.edge_count + 1) is some(next) {
    // Each leeway is about one resource, so what holds of one step in that resource settles it.
    prove every leeway in goal.leeways {
      if leeway.rules_out(before) { leeway.rules_out(next) }
    } by {
      prove network.passes_back(edge, leeway.worst, leeway.at)

      // This is the fact about one step.
      outside_stays_outside(
        network.resources[leeway.at],
        before.amounts[leeway.at],
        edge.changes[leeway.at],
        network.stop(edge.to, leeway.at),
        leeway.worst[edge.to],
        leeway.worst[edge.from],
      )
    }
  }
}

proof fn hopeless_misses_finish(network: Network, goal: Goal, end: Position) {
  require goal.suits(network), end.node == goal.node, goal.criteria.is_met(end.amounts)
  claim not goal.is_hopeless(end)
}
