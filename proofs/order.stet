// Why a search drops every label that one which it has kept is as good as.
//
// No step lowers a label's estimate, and the queue gives up the lowest first. So each label that's
// kept at a node is at least as good in the lead as the next one there, and their rows decide the
// rest.
part of routes

spec fn estimate_at(guide: Guide?, position: Position) -> Int {
  some(known) = guide else return 0
  amount = position.amounts.get(known.at) else 0
  (known.left.get(position.node) else 0) + if known.better is :lower { amount } else { -1 - amount }
}

// Whether `a` is better by the lead's estimate, or else ties in that and is better by the
// runner-up's.
spec fn Order.ranks_before(self, a: Position, b: Position) -> Bool {
  (ours, theirs) = (estimate_at(@lead, a), estimate_at(@lead, b))
  ours < theirs or (ours == theirs and estimate_at(@runner_up, a) < estimate_at(@runner_up, b))
}

spec fn Order.can_rank(self, network: Network, label: Label) -> Bool {
  label.amounts.size == network.resources.size
    and can_estimate(@lead, label)
    and can_estimate(@runner_up, label)
}

// Whether an edge is on a way to the goal that's best in a resource.
spec fn Network.is_on_best_way(self, id: Int, left: [Left], r: Int) -> Bool {
  @edges.get(id) is some(edge)
    and left.size == @nodes.size
    and left[edge.from] == left[edge.to] + @loss(id, r)
}

spec fn Network.is_no_shortcut(self, id: Int, left: [Left], r: Int) -> Bool {
  @edges.get(id) is some(edge)
    and left.size == @nodes.size
    and left[edge.from] <= left[edge.to] + @loss(id, r)
}

spec fn Guide.suits(self, network: Network) -> Bool {
  network.only_worsens(@at)
    and @better == network.resources[@at].better
    and @left.size == network.nodes.size
}

spec fn Order.suits(self, network: Network) -> Bool {
  opaque
  some(lead) = @lead else return @runner_up is none
  lead.suits(network)
    and (every id in 0..network.edges.size { network.is_no_shortcut(id, lead.left, lead.at) })
    and if @runner_up is some(next) {
      next.suits(network) and every id in 0..network.edges.size {
        if network.is_on_best_way(id, lead.left, lead.at) {
          network.is_no_shortcut(id, next.left, next.at)
        }
      }
    }
}

// Whether a decisive lead is all that counts, and the runner-up is what settles a caller's ties.
spec fn Order.suits_counted(self, counted: [Measure]) -> Bool {
  (if @is_decisive { counted.size == 1 and @lead?.at == counted[0].at })
    and if @runner_up is some(next) {
      next.at == if @lead?.at == 0 { 1 } else { 0 }
    }
}

// Whether a label's estimate is no lower than any of the earlier ones'.
spec fn Order.may_follow(self, earlier: [Label], label: Label) -> Bool {
  ours = estimate_at(@lead, label.position())
  every other in earlier { estimate_at(@lead, other.position()) <= ours }
}

spec fn Order.is_followed(self, kept: [Label], queued: [Label]) -> Bool {
  (if kept.last() is some(last) { @may_follow(kept, last) })
    and every label in queued { @may_follow(kept, label) }
}

spec fn Order.is_ahead(self, network: Network, a: Ranked, b: Ranked) -> Bool {
  ours = estimate_at(@runner_up, a.label.position())
  theirs = estimate_at(@runner_up, b.label.position())
  a.rank < b.rank
    or (a.rank == b.rank
      and (ours < theirs or (ours == theirs and @wins_tie(network, a.label, b.label))))
}

spec fn Order.wins_tie(self, network: Network, a: Label, b: Label) -> Bool {
  opaque
  if network.spends_less(a.amounts, b.amounts, @never_improved) { return true }
  if network.spends_less(b.amounts, a.amounts, @never_improved) { return false }
  if (a.node == @destination) != (b.node == @destination) { return a.node == @destination }
  if @steps(a) != @steps(b) { return @steps(a) < @steps(b) }
  network.comes_before(a.amounts, b.amounts)
}

// Whether `a` is better in the first of these resources in which they differ.
spec fn Network.spends_less(self, a: [Int], b: [Int], among: [Size]) -> Bool {
  any r in 0..@resources.size {
    among.has(r) and @cost_of(a, r) < @cost_of(b, r) and every i in 0..r {
      if among.has(i) { @cost_of(a, i) == @cost_of(b, i) }
    }
  }
}

spec fn Order.row_width(self, network: Network) -> Int {
  network.row_width(@lead?.at) + if @counts_edges { 1 } else { 0 }
}

spec fn Order.row_of(self, network: Network, label: Label) -> [Int] {
  claim result.size == @row_width(network)

  costs = network.row_of(label.amounts, @lead?.at)
  if @counts_edges { costs + [label.edge_count] } else { costs }
}

// Whether each front's rows are those of labels at its node, and it has a rival for each of those.
spec fn Network.are_fronts_of(self, fronts: [Front], kept: [Label], order: Order) -> Bool {
  opaque
  (every label in kept {
    label.node < fronts.size and fronts[label.node].has_rival(order.row_of(self, label))
  })
    and every node, front in fronts {
      every row in front.rows {
        row.id < kept.size
          and kept[row.id].node == node
          and row.costs == order.row_of(self, kept[row.id])
      }
    }
}

proof fn spending_is_ordered(network: Network, a: [Int], b: [Int], among: [Size]) {
  about network.spends_less(a, b, among)

  claim not (network.spends_less(a, b, among) and network.spends_less(b, a, among))
  claim network.spends_less(a, b, among)
    or network.spends_less(b, a, among)
    or every r in 0..network.resources.size {
      if among.has(r) { network.cost_of(a, r) == network.cost_of(b, r) }
    }
}

proof fn spending_is_weak(network: Network, a: [Int], b: [Int], c: [Int], among: [Size]) {
  about network.spends_less(a, c, among), network.spends_less(a, b, among)

  claim if network.spends_less(a, c, among) {
    network.spends_less(a, b, among) or network.spends_less(b, c, among)
  }
}

proof fn estimate_never_falls(network: Network, order: Order, label: Label, id: Int) {
  require order.suits(network), label.amounts.size == network.resources.size
  require every r, resource in network.resources { resource.is_within_cap(label.amounts[r]) }
  claim if network.extended(label, id) is some(next) {
    estimate_at(order.lead, label.position()) <= estimate_at(order.lead, next)
  }
}

proof fn ranks_never_fall(network: Network, order: Order, before: Position, id: Int) {
  spec edge = network.edges[id]

  require order.suits(network)
  require 0 <= id < network.edges.size, network.edges[id].from == before.node
  require before.amounts.size == network.resources.size
  require every r, resource in network.resources { resource.is_within_cap(before.amounts[r]) }

  claim if network.entered(edge.to, before.amounts, edge.changes, before.edge_count + 1)
      is some(next) {
    not order.ranks_before(next, before)
  }
}

proof fn rows_decide(network: Network, order: Order, kept: [Label], label: Label) {
  require order.suits(network),
    order.may_follow(kept, label),
    label.amounts.size == network.resources.size
  require every other in kept { other.amounts.size == network.resources.size }
  claim every other in kept {
    if other.node == label.node {
      is_as_good(order.row_of(network, other), order.row_of(network, label))
        == order.stands_for(network, other, label.position())
    }
  } by {
    rows_compare_as_amounts(network, other.amounts, label.amounts, order.lead?.at)
  }
}

proof fn fronts_keep_up(
  network: Network,
  earlier: [Front],
  later: [Front],
  kept: [Label],
  label: Label,
  order: Order,
) {
  require network.are_fronts_of(earlier, kept, order),
    label.node < later.size,
    later.size == earlier.size
  require every node in 0..later.size {
    node == label.node or identical(later[node], earlier[node])
  }

  require later[label.node].is_after_adding(
    earlier[label.node],
    kept.size,
    order.row_of(network, label),
  )
  claim network.are_fronts_of(later, kept + [label], order)

  row = order.row_of(network, label)
  prove every other in kept {
    if other.node == label.node { later[label.node].has_rival(order.row_of(network, other)) }
  } by {
    rivals_remain(earlier[label.node], later[label.node], row, order.row_of(network, other))
  }
}
