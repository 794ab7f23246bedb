// Why setting a partial route aside loses nothing: every step from a futile position leads to
// another, and one at the goal is no better than a route that was found.
part of routes

spec fn is_marked(edge: Edge, counts: [Size?]) -> Bool {
  edge.from < counts.size
    and edge.to < counts.size
    and if counts[edge.to] is some(after) {
      counts[edge.from] is some(before) and before <= after + 1
    }
}

// Whether the queued nodes are in order of their counts, and no count is more than 1 above theirs.
spec fn is_frontier(queued: [Size], counts: [Size?]) -> Bool {
  (every node in queued {
    node < counts.size
      and counts[node] is some(count)
      and every other in counts { (other else 0) <= count + 1 }
  })
    and every j in 0..queued.size {
      every i in 0..j { (counts[queued[i]] else 0) <= (counts[queued[j]] else 0) }
    }
}

// Whether the goal's count is 0, and each node that has an edge to one with a count has one that's
// at most 1 higher. So no way to the goal has fewer edges than a node's count.
spec fn Network.marks_every_way_to(self, goal: Size, counts: [Size?]) -> Bool {
  counts.size == @nodes.size
    and goal < counts.size
    and counts[goal] == 0
    and every edge in @edges { is_marked(edge, counts) }
}

spec fn Goal.suits(self, network: Network) -> Bool {
  opaque
  network.marks_every_way_to(@node, @edges_left)
    and @criteria.suits(network)
    and (every leeway in @leeways { leeway.suits(network, @node, @criteria.finish) })
    and (every r in @never_improved { network.only_worsens(r) })
    and (if @nothing_improves {
      every r in 0..network.resources.size { network.only_worsens(r) }
    })
    and if @uses_grades {
      every measure in @criteria.counted { network.only_worsens(measure.at) }
    }
}

// Whether a position is in a dead end, or too far from the goal for the edge limit.
spec fn Goal.is_out_of_reach(self, position: Position) -> Bool {
  position.node < @edges_left.size
    and if @edges_left[position.node] is some(edges_left) {
      not is_short_enough(position.edge_count + edges_left, @criteria.edge_limit)
    }
}

// Whether each of the labels would be short enough with `more` edges.
spec fn Goal.allows_each(self, labels: [Label], more: Int) -> Bool {
  every label in labels {
    is_short_enough(label.edge_count + more, @criteria.edge_limit)
  }
}

// Whether `found` is at the goal, and is as welcome as a position could be when it got there.
spec fn Search.outdoes(self, found: Position, position: Position) -> Bool {
  found.node == @goal.node
    and (@outdoes_exactly(found, position)
      or @goal.outgrades(found.amounts, position.amounts)
      or @outranks(found, position))
}

spec fn Search.outranks(self, found: Position, position: Position) -> Bool {
  @order.is_decisive
    and found.amounts.size == @network.resources.size
    and @goal.criteria.is_met(found.amounts)
    and @order.ranks_before(found, position)
}

spec fn Search.outdoes_exactly(self, found: Position, position: Position) -> Bool {
  @goal.nothing_improves
    and (@network.is_no_worse(found.amounts, position.amounts)
      or @order.promises_as_much(@network, found, position))
}

spec fn Goal.outgrades(self, found: [Int], amounts: [Int]) -> Bool {
  opaque
  @uses_grades and @criteria.is_met(found) and rounds_better(@criteria.counted, found, amounts)
}

// Whether each of the front's rows is that of a kept label at this node.
spec fn Network.is_front_at(self, node: Size, front: Front, kept: [Label], lead: Size?) -> Bool {
  opaque
  every row in front.rows {
    row.id < kept.size
      and kept[row.id].node == node
      and row.costs == @row_of(kept[row.id].amounts, lead)
  }
}

spec fn Order.covers_each(
  self,
  network: Network,
  leaders: [Label],
  kept: [Label],
  queued: [Label],
) -> Bool {
  opaque
  every leader in leaders {
    leader.amounts.size == network.resources.size
      and (@covers(network, kept, leader.position()) or @covers(network, queued, leader.position()))
  }
}

// Whether `a` is at least as good as `b` in its estimate, and in every resource but the lead.
spec fn Order.promises_as_much(self, network: Network, a: Position, b: Position) -> Bool {
  estimate_at(@lead, a) <= estimate_at(@lead, b) and every r in 0..network.resources.size {
    r < a.amounts.size
      and r < b.amounts.size
      and (r == @lead?.at or network.resources[r].is_no_worse(a.amounts[r], b.amounts[r]))
  }
}

spec fn Search.is_futile(self, position: Position) -> Bool {
  @goal.is_out_of_reach(position) or @goal.is_hopeless(position) or any found: Position {
    (@covers(found) or @scout.reached() == found) and @outdoes(found, position)
  }
}

proof fn front_keeps_up(
  network: Network,
  node: Size,
  earlier: Front,
  later: Front,
  kept: [Label],
  label: Label,
  lead: Size?,
) {
  require network.is_front_at(node, earlier, kept, lead)
  require identical(later, earlier)
    or (label.node == node
      and later.is_after_adding(earlier, kept.size, network.row_of(label.amounts, lead)))
  claim network.is_front_at(node, later, kept + [label], lead)
}

proof fn rival_outdoes(search: Search, rival: Label, label: Label) {
  spec network = search.network
  spec lead = search.order.lead?.at

  require search.goal.nothing_improves, search.kept.has(rival), rival.node == search.goal.node
  require search.order.may_follow(search.kept, label), label.amounts.size == network.resources.size
  require is_as_good(network.row_of(rival.amounts, lead), network.row_of(label.amounts, lead))

  claim search.outdoes(rival.position(), label.position())

  prove every r in 0..network.resources.size {
    if r != lead {
      network.row_of(rival.amounts, lead)[columns_before(r, lead)]
          == network.cost_of(rival.amounts, r)
        and network.row_of(label.amounts, lead)[columns_before(r, lead)]
          == network.cost_of(label.amounts, r)
    }
  }
}

proof fn outgraded_stays_outgraded(network: Network, goal: Goal, found: [Int], a: [Int], b: [Int]) {
  require goal.suits(network), goal.outgrades(found, a)
  require a.size == network.resources.size, b.size == a.size
  require every r, resource in network.resources {
    if network.only_worsens(r) { resource.is_no_worse(a[r], b[r]) }
  }

  claim goal.outgrades(found, b)

  better_rounds_as_well(network, goal.criteria.counted, a, b)
}

proof fn outdone_stays_outdone(search: Search, found: Position, before: Position, id: Int) {
  require search.outdoes(found, before)
  require 0 <= id < search.network.edges.size, search.network.edges[id].from == before.node
  require before.amounts.size == search.network.resources.size
  require every r, resource in search.network.resources {
    resource.is_within_cap(before.amounts[r])
  }

  claim if search.network.entered(
    search.network.edges[id].to,
    before.amounts,
    search.network.edges[id].changes,
    before.edge_count + 1,
  ) is some(next) {
    search.outdoes(found, next)
  }

  Search { network, goal, .. } = search
  edge = network.edges[id]
  ranks_never_fall(network, search.order, before, id)
  if goal.outgrades(found.amounts, before.amounts)
      and network.entered(edge.to, before.amounts, edge.changes, before.edge_count + 1)
        is some(next) {
    outgraded_stays_outgraded(network, goal, found.amounts, before.amounts, next.amounts)
  }
}

proof fn outranking_is_welcome(search: Search, found: Position, end: Position) {
  spec size = search.network.resources.size

  require search.outranks(found, end), found.node == end.node
  require end.amounts.size == size

  claim search.network.is_as_welcome(search.goal.criteria.counted, found.amounts, end.amounts)

  Search { network, goal, .. } = search
  better_rounds_as_well(network, goal.criteria.counted, found.amounts, end.amounts)
}
