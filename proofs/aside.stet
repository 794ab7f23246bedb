// Why setting a partial route aside loses nothing: every step from a futile position leads to
// another, and one at the goal is no better than a route that was found.
part of routes

// Whether `found` is at the goal, and is as welcome as a position could be when it got there.
spec fn Search.outdoes(self, found: Position, position: Position) -> Bool {
  found.node == @goal.node
    and (@outdoes_exactly(found, position)
      or @goal.outgrades(found.amounts, position.amounts)
      or @outranks(found, position))
}

spec fn Search.outranks(self, found: Position, position: Position) -> Bool {
  @order.is_decisive
    and found.amounts.size == @network.resources.size
    and @goal.criteria.is_met(found.amounts)
    and @order.ranks_before(found, position)
}

spec fn Search.outdoes_exactly(self, found: Position, position: Position) -> Bool {
  @goal.nothing_improves
    and (@network.is_no_worse(found.amounts, position.amounts)
      or @order.promises_as_much(@network, found, position))
}

spec fn Goal.outgrades(self, found: [Int], amounts: [Int]) -> Bool {
  opaque
  @uses_grades and @criteria.is_met(found) and rounds_better(@criteria.counted, found, amounts)
}

// Whether the winner is a kept label, and each finisher's row is that of one at the goal.
spec fn Finds.point_into(self, network: Network, goal: Goal, order: Order, kept: [Label]) -> Bool {
  opaque
  (if @winner is some(id) { id < kept.size }) and every row in @finishers.rows {
    row.id < kept.size
      and kept[row.id].node == goal.node
      and row.costs == network.row_of(kept[row.id].amounts, order.lead?.at)
  }
}

spec fn Order.has_stand_ins(
  self,
  network: Network,
  leaders: [Label],
  kept: [Label],
  queued: [Label],
) -> Bool {
  opaque
  every leader in leaders {
    leader.amounts.size == network.resources.size
      and (@has_stand_in(network, kept, leader.position())
        or @has_stand_in(network, queued, leader.position()))
  }
}

// Whether `a` is at least as good as `b` in its estimate, and in every resource but the lead.
spec fn Order.promises_as_much(self, network: Network, a: Position, b: Position) -> Bool {
  estimate_at(@lead, a) <= estimate_at(@lead, b) and every r in 0..network.resources.size {
    r < a.amounts.size
      and r < b.amounts.size
      and (r == @lead?.at or network.resources[r].is_no_worse(a.amounts[r], b.amounts[r]))
  }
}

spec fn Search.is_futile(self, position: Position) -> Bool {
  @goal.is_out_of_reach(position) or @goal.is_hopeless(position) or any found: Position {
    (@covers(found) or @scout.reached() == found) and @outdoes(found, position)
  }
}

proof fn rival_outdoes(search: Search, rival: Label, label: Label) {
  spec network = search.network
  spec lead = search.order.lead?.at

  require search.goal.nothing_improves, search.kept.has(rival), rival.node == search.goal.node
  require search.order.may_follow(search.kept, label), label.amounts.size == network.resources.size
  require is_as_good(network.row_of(rival.amounts, lead), network.row_of(label.amounts, lead))

  claim search.outdoes(rival.position(), label.position())

  prove every r in 0..network.resources.size {
    if r != lead {
      network.row_of(rival.amounts, lead)[columns_before(r, lead)]
          == network.cost_of(rival.amounts, r)
        and network.row_of(label.amounts, lead)[columns_before(r, lead)]
          == network.cost_of(label.amounts, r)
    }
  }
}

proof fn outgraded_stays_outgraded(network: Network, goal: Goal, found: [Int], a: [Int], b: [Int]) {
  require goal.suits(network), goal.outgrades(found, a)
  require a.size == network.resources.size, b.size == a.size
  require every r, resource in network.resources {
    if network.only_worsens(r) { resource.is_no_worse(a[r], b[r]) }
  }

  claim goal.outgrades(found, b)

  better_rounds_as_well(network, goal.criteria.counted, a, b)
}

proof fn outdone_stays_outdone(search: Search, found: Position, before: Position, id: Int) {
  require search.outdoes(found, before)
  require 0 <= id < search.network.edges.size, search.network.edges[id].from == before.node
  require before.amounts.size == search.network.resources.size
  require every r, resource in search.network.resources {
    resource.is_within_cap(before.amounts[r])
  }

  claim if search.network.entered(
    search.network.edges[id].to,
    before.amounts,
    search.network.edges[id].changes,
    before.edge_count + 1,
  ) is some(next) {
    search.outdoes(found, next)
  }

  Search { network, goal, .. } = search
  edge = network.edges[id]
  ranks_never_fall(network, search.order, before, id)
  if goal.outgrades(found.amounts, before.amounts)
      and network.entered(edge.to, before.amounts, edge.changes, before.edge_count + 1)
        is some(next) {
    outgraded_stays_outgraded(network, goal, found.amounts, before.amounts, next.amounts)
  }
}

proof fn outranking_is_welcome(search: Search, found: Position, end: Position) {
  spec size = search.network.resources.size

  require search.outranks(found, end), found.node == end.node
  require end.amounts.size == size

  claim search.network.is_as_welcome(search.goal.criteria.counted, found.amounts, end.amounts)

  Search { network, goal, .. } = search
  better_rounds_as_well(network, goal.criteria.counted, found.amounts, end.amounts)
}
