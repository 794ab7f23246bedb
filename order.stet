// The order in which a search takes up its labels. That decides how fast it is, and which routes a
// shortened search has found, but not the totals that a complete one returns.
part of routes

// Labels go in order of the `lead`, a resource that nothing can improve. So a label that's already
// kept at a node is always at least as good in that one, and the node's Front can leave it out.
// With two resources, that shrinks each Front to a single row. It's the most important such
// resource that counts, if there is one, so that the first routes found set many others aside.
//
// Each label's lead is counted together with the least that's left to the goal, as in A*, so that a
// search reaches the goal early, and has something to show if it's cut short.
//
// If nothing counts but the lead, it `is_decisive`, and the first route to come up outranks all
// that have a higher rank. A caller's ties are settled by the first of the other resources, so
// that's the `runner_up`, and it's counted in the same way, along the ways that are best in the
// lead.
//
// Other ties go by each of `never_improved` in turn, and then by how many steps in a row have spent
// none of those. A resource that can improve only settles what's left, since taking its best first
// can redo the same work exponentially often.
//
// If nothing improves, the goal is the `destination`. A label there goes ahead of others with the
// same amounts, so that they can be set aside.
//
// With an edge limit, a label with fewer edges may go where a better one can't. So the search
// `counts_edges`, and compares them at a node as it would one more resource. They then settle ties
// in place of the steps in a row, so that a label comes before any that it beats.
type Order {
  lead: Size?,
  destination: Size?,
  counts_edges: Bool,
  left_to_goal: List<Left> = [],
  never_improved: List<Size> = [],
  is_decisive: Bool = false,
  runner_up: Size? = none,
  runner_up_left: List<Left> = [],
}

// What's left from a node that has no way to the goal. It's more than any path's Ints can add up
// to.
const out_of_reach: i128 = 1 << 126

type Left = i128 where 0 <= it <= out_of_reach

fn Order.new(network: Network, goal: Goal) -> Order {
  claim result.suits(network) and result.counts_edges == (goal.criteria.edge_limit is not none)
  claim result.suits_counted(network, goal.criteria.counted)

  var never_improved = List<Size>()
  for at in 0..network.resources.size {
    if network.never_improves(at) { never_improved.push(at) }
  }

  destination: Size? = if goal.nothing_improves { goal.node } else { none }
  counts_edges = goal.criteria.edge_limit is not none
  preferred = goal.criteria.counted.map(measure => measure.at) + never_improved
  lead = preferred.first_where(at => never_improved.has(at))
    else return Order { lead: none, destination, counts_edges }
  left_to_goal = network.least_costs_to(goal.node, lead, network.edges.map(_ => true))
  is_decisive = goal.criteria.counted is [only] and only.at == lead
  var order = Order { lead, destination, counts_edges, left_to_goal, never_improved, is_decisive }

  // With two resources, labels that tie in the lead make no trade-offs, so they needn't be steered.
  next = if lead == 0 { 1 } else { 0 }
  if is_decisive and network.resources.size > 2 and order.never_improved.has(next) {
    is_best = network.edges.map(
      edge => order.left_to_goal[edge.from]
        == order.left_to_goal[edge.to] + i128(edge.changes[lead]).abs()
    )
    order.runner_up = next
    order.runner_up_left = network.least_costs_to(goal.node, next, is_best)
  }

  order
}

// Lower ranks go first. No step lowers the rank.
fn Order.rank(self, network: Network, node: Size, amounts: [Int]) -> i128 {
  claim result == @estimate(network, node, amounts)

  lead = @lead else return 0
  @left_to_goal[node] + network.resources[lead].better.cost(amounts[lead])
}

// Settles ties in the rank. No step lowers it, unless that step raises the rank.
fn Order.second_rank(self, network: Network, node: Size, amounts: [Int]) -> i128 {
  claim result == @second_estimate(network, node, amounts)

  at = @runner_up else return 0
  @runner_up_left[node] + network.resources[at].better.cost(amounts[at])
}

// Whether a route is a better choice than any that a label could lead to. This works their ranks
// out afresh, since a scout's labels have other ones.
fn Order.outranks(self, network: Network, found: Label, label: Label) -> Bool {
  claim result == (@is_decisive and @ranks_before(network, found.position(), label.position()))

  @is_decisive and @ranks(network, found) < @ranks(network, label)
}

fn Order.ranks(self, network: Network, label: Label) -> (i128, i128) {
  (@rank(network, label.node, label.amounts), @second_rank(network, label.node, label.amounts))
}

fn Order.goes_first(self, network: Network, a: Label, b: Label) -> Bool {
  require a.amounts.size == network.resources.size, b.amounts.size == network.resources.size
  require if @runner_up is some(at) {
    at < network.resources.size and a.node < @runner_up_left.size and b.node < @runner_up_left.size
  }

  claim never panics
  claim result == @is_ahead(network, a, b)

  if a.rank != b.rank { return a.rank < b.rank }
  if @runner_up is not none {
    ours = @second_rank(network, a.node, a.amounts)
    theirs = @second_rank(network, b.node, b.amounts)
    if ours != theirs { return ours < theirs }
  }

  if @first_difference(a.amounts, b.amounts) is some(at) {
    return network.resources[at].better.beats(a.amounts[at], b.amounts[at])
  }

  if (a.node == @destination) != (b.node == @destination) { return a.node == @destination }
  if @steps(a) != @steps(b) { return @steps(a) < @steps(b) }
  network.sorts_before(a.amounts, b.amounts)
}

fn Order.steps(self, label: Label) -> Size {
  if @counts_edges { label.edge_count } else { label.free_steps }
}

// Returns the first resource that never improves, and in which these amounts differ.
fn Order.first_difference(self, a: [Int], b: [Int]) -> Size? {
  require a.size == b.size
  claim never panics
  claim if result is some(at) { at < a.size and @never_improved.has(at) and a[at] != b[at] }
  claim every r in 0..(result else a.size) {
    if @never_improved.has(r) { a[r] == b[r] }
  }

  for at, amount in a {
    if amount != b[at] and @never_improved.has(at) { return at }
  }

  none
}

// Whether `a` is better in the first resource in which they differ.
fn Network.sorts_before(self, a: [Int], b: [Int]) -> Bool {
  require a.size == @resources.size, b.size == @resources.size
  claim never panics
  claim result == @comes_before(a, b)

  for at, resource in @resources {
    if a[at] != b[at] { return resource.better.beats(a[at], b[at]) }
  }

  false
}

// Dijkstra's algorithm, backward from the goal along the open edges, for a resource that no edge
// improves. The one in the package `graph` only takes costs of 32 bits.
fn Network.least_costs_to(self, goal: Size, resource: Size, is_open: [Bool]) -> List<Left> {
  proved require @only_worsens(resource) and is_open.size == @edges.size
  claim result.size == @nodes.size and every id in 0..@edges.size {
    if is_open[id] { @is_no_shortcut(id, result, resource) }
  }

  var costs = List<Left>.filled(@nodes.size, out_of_reach), queue = Heap<(Left, Size)>()
  costs[goal] = 0
  queue.push((0, goal), (a, b) => a.0 < b.0)
  while queue.pop((a, b) => a.0 < b.0) is some((cost, node)) {
    invariant costs.size == @nodes.size
      and every item in queue.items() { item.1 < costs.size and costs[item.1] <= item.0 }
    invariant every e, each in @edges {
      queue.items().has((costs[each.to], each.to))
        or not is_open[e]
        or @is_no_shortcut(e, costs, resource)
    }

    if cost > costs[node] { continue }
    entrances = @nodes[node].entrances
    for at, id in entrances {
      invariant every e, each in @edges {
        queue.items().has((costs[each.to], each.to))
          or each.to == node
          or not is_open[e]
          or @is_no_shortcut(e, costs, resource)
      }

      invariant costs[node] == cost and every i in 0..at {
        if is_open[entrances[i]] { @is_no_shortcut(entrances[i], costs, resource) }
      }

      edge = @edges[id]
      total = cost + i128(edge.changes[resource]).abs()
      if is_open[id] and total < costs[edge.from] {
        costs[edge.from] = total
        queue.push((total, edge.from), (a, b) => a.0 < b.0)
      }
    }
  }

  costs
}

fn Network.edge_improves(self, resource: Size) -> Bool {
  claim result == any id in 0..@edges.size { @loss(id, resource) < 0 }

  better = @resources[resource].better
  @edges.any(edge => better.beats(edge.changes[resource], 0))
}

fn Network.never_improves(self, resource: Size) -> Bool {
  claim result == @only_worsens(resource)

  not @edge_improves(resource)
    and every node in 0..@nodes.size { @stop(node, resource).refill is none }
}
