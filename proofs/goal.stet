// Why setting a partial route aside loses nothing: every step from a futile position leads to
// another, and one at the goal is no better than a route that was found.
part of routes

spec fn is_marked(edge: Edge, counts: [Size?]) -> Bool {
  edge.from < counts.size
    and edge.to < counts.size
    and (counts[edge.from] is not none or counts[edge.to] is none)
}

// Whether the goal has a count, and so does each node that has an edge to one with a count.
spec fn Network.marks_every_way_to(self, goal: Size, counts: [Size?]) -> Bool {
  counts.size == @nodes.size
    and goal < counts.size
    and counts[goal] is not none
    and every edge in @edges { is_marked(edge, counts) }
}

spec fn Goal.suits(self, network: Network) -> Bool {
  opaque
  network.marks_every_way_to(@node, @edges_left)
    and if @nothing_improves {
      every r in 0..network.resources.size { network.only_worsens(r) }
    }
}

spec fn Goal.is_dead_end(self, node: Size) -> Bool {
  node < @edges_left.size and @edges_left[node] is none
}

// Whether `found` is at the goal, and is at least as good as a position could be when it got there.
spec fn Search.outdoes(self, found: Position, position: Position) -> Bool {
  @goal.nothing_improves
    and found.node == @goal.node
    and (@network.is_no_worse(found.amounts, position.amounts)
      or @order.promises_as_much(@network, found, position))
}

// Whether `a` is at least as good as `b` in its estimate, and in every resource but the lead.
spec fn Order.promises_as_much(self, network: Network, a: Position, b: Position) -> Bool {
  @estimate(network, a.node, a.amounts) <= @estimate(network, b.node, b.amounts)
    and every r in 0..network.resources.size {
      r < a.amounts.size
        and r < b.amounts.size
        and (r == @lead or network.resources[r].is_no_worse(a.amounts[r], b.amounts[r]))
    }
}

// `scouted` is where the scout's route ends, if it has one.
spec fn Search.is_futile(self, position: Position, scouted: Position?) -> Bool {
  @goal.is_dead_end(position.node) or any found: Position {
    (@covers(found) or scouted == found) and @outdoes(found, position)
  }
}

proof fn rival_outdoes(search: Search, rival: Label, label: Label) {
  spec network = search.network
  spec lead = search.order.lead

  require search.goal.nothing_improves, search.kept.has(rival), rival.node == search.goal.node
  require search.order.may_follow(network, search.kept, label),
    label.amounts.size == network.resources.size
  require is_as_good(network.row_of(rival.amounts, lead), network.row_of(label.amounts, lead))

  claim search.outdoes(rival.position(), label.position())

  prove every r in 0..network.resources.size {
    if r != lead {
      network.row_of(rival.amounts, lead)[columns_before(r, lead)]
          == network.cost_of(rival.amounts, r)
        and network.row_of(label.amounts, lead)[columns_before(r, lead)]
          == network.cost_of(label.amounts, r)
    }
  }
}

proof fn outdone_stays_outdone(search: Search, found: Position, before: Position, id: Int) {
  require search.outdoes(found, before)
  require 0 <= id < search.network.edges.size, search.network.edges[id].from == before.node
  require every r, resource in search.network.resources {
    resource.is_within_cap(before.amounts[r])
  }

  claim if search.network.entered(
    search.network.edges[id].to,
    before.amounts,
    search.network.edges[id].changes,
  ) is some(next) {
    search.outdoes(found, next)
  }
}
