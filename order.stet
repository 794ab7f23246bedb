// The order in which a search takes up its labels. That decides how fast it is, and which routes a
// shortened search has found, but not the totals that a complete one returns.
part of routes

type Order {
  // Labels go by this first. It's the most important resource that never improves.
  lead: Guide? = none,
  // Whether nothing counts but the lead. The first route to come up is then the best in it.
  is_decisive: Bool = false,
  // Settles ties in a decisive lead, as the first of the other resources settles a caller's.
  runner_up: Guide? = none,
  never_improved: List<Size>,
  // The goal, if nothing improves.
  destination: Size?,
  // With an edge limit, a label with fewer edges may go where a better one can't.
  counts_edges: Bool,
}

// A resource that never improves, and the least of it that's `left` to spend from each node to the
// goal. Going by the sum of the two, as A* does, takes a search to the goal early.
type Guide { at: Size, better: Better, left: List<Left> }

// What's left from a node that has no way to the goal. It's more than any path's Ints can add up
// to.
const out_of_reach: i128 = 1 << 126

type Left = i128 where 0 <= it <= out_of_reach

fn Order.new(network: Network, goal: Goal) -> Order {
  proved require goal.suits(network)
  claim result.suits(network) and result.counts_edges == (goal.criteria.edge_limit is not none)
  claim result.suits_counted(goal.criteria.counted)

  var order = Order {
    never_improved: goal.never_improved,
    destination: if goal.nothing_improves { goal.node } else { none },
    counts_edges: goal.criteria.edge_limit is not none,
  }

  // With a lead that counts, the first routes found set many others aside.
  preferred = goal.criteria.counted.map(measure => measure.at) + goal.never_improved
  first = preferred.first_where(at => goal.never_improved.has(at)) else return order
  lead = Guide.new(network, goal.node, first, network.edges.map(_ => true))
  order.is_decisive = goal.criteria.counted is [only] and only.at == first

  // With two resources, labels that tie in the lead make no trade-offs, so they needn't be steered.
  next = if first == 0 { 1 } else { 0 }
  if order.is_decisive and network.resources.size > 2 and goal.never_improved.has(next) {
    is_best = network.edges.map(
      edge => lead.left[edge.from] == lead.left[edge.to] + i128(edge.changes[first]).abs()
    )
    order.runner_up = Guide.new(network, goal.node, next, is_best)
  }

  order.lead = lead
  order
}

// What's left only counts the ways to the goal that keep to the open edges.
fn Guide.new(network: Network, goal: Size, at: Size, is_open: [Bool]) -> Guide {
  proved require network.only_worsens(at) and is_open.size == network.edges.size
  claim result.at == at and result.suits(network)
  claim every id in 0..network.edges.size {
    if is_open[id] { network.is_no_shortcut(id, result.left, at) }
  }

  left = network.least_costs_to(goal, at, is_open)
  Guide { at, better: network.resources[at].better, left }
}

// The least cost in a guide's resource that a label could reach the goal with. With no guide, all
// labels tie. No step lowers the lead's estimate, or the runner-up's unless it raises the lead's.
inline fn estimate(guide: Guide?, label: Label) -> i128 {
  require can_estimate(guide, label)
  claim never panics
  claim result == estimate_at(guide, label.position())

  some(known) = guide else return 0
  known.left[label.node] + known.better.cost(label.amounts[known.at])
}

inline fn can_estimate(guide: Guide?, label: Label) -> Bool {
  if guide is some(known) {
    known.at < label.amounts.size and label.node < known.left.size
  } else {
    true
  }
}

// Whether a route is a better choice than any that a label could lead to.
fn Order.outranks(self, found: Label, label: Label) -> Bool {
  claim result == (@is_decisive and @ranks_before(found.position(), label.position()))

  @is_decisive
    and (estimate(@lead, found), estimate(@runner_up, found))
      < (estimate(@lead, label), estimate(@runner_up, label))
}

// A label in a queue. Its `rank` is the lead's estimate, which settles most comparisons.
type Ranked { rank: i128, label: Label }

fn Order.goes_first(self, network: Network, ours: Ranked, theirs: Ranked) -> Bool {
  require ours.label.amounts.size == network.resources.size, can_estimate(@runner_up, ours.label)
  require theirs.label.amounts.size == network.resources.size,
    can_estimate(@runner_up, theirs.label)
  claim never panics
  claim result == @is_ahead(network, ours, theirs)

  if ours.rank != theirs.rank { return ours.rank < theirs.rank }
  a = ours.label
  b = theirs.label
  if @runner_up is not none and estimate(@runner_up, a) != estimate(@runner_up, b) {
    return estimate(@runner_up, a) < estimate(@runner_up, b)
  }

  if @first_difference(a.amounts, b.amounts) is some(at) {
    return network.resources[at].better.beats(a.amounts[at], b.amounts[at])
  }

  // A route goes ahead of others with the same amounts, so that they can be set aside.
  if (a.node == @destination) != (b.node == @destination) { return a.node == @destination }
  if @steps(a) != @steps(b) { return @steps(a) < @steps(b) }

  // What can improve comes last, since taking its best first can redo work exponentially often.
  network.sorts_before(a.amounts, b.amounts)
}

// If edges count, going by them puts a label before any that it beats.
fn Order.steps(self, label: Label) -> Size {
  if @counts_edges { label.edge_count } else { label.free_steps }
}

// Returns the first resource that never improves, and in which these amounts differ.
fn Order.first_difference(self, a: [Int], b: [Int]) -> Size? {
  require a.size == b.size
  claim never panics
  claim if result is some(at) { at < a.size and @never_improved.has(at) and a[at] != b[at] }
  claim every r in 0..(result else a.size) {
    if @never_improved.has(r) { a[r] == b[r] }
  }

  for at, amount in a {
    if amount != b[at] and @never_improved.has(at) { return at }
  }

  none
}

fn Network.is_as_good(self, a: [Int], b: [Int]) -> Bool {
  claim result == @is_no_worse(a, b)

  for at, resource in @resources {
    if resource.better.beats(b[at], a[at]) { return false }
  }

  true
}

// Whether `a` is better in the first resource in which they differ.
fn Network.sorts_before(self, a: [Int], b: [Int]) -> Bool {
  require a.size == @resources.size, b.size == @resources.size
  claim never panics
  claim result == @comes_before(a, b)

  for at, resource in @resources {
    if a[at] != b[at] { return resource.better.beats(a[at], b[at]) }
  }

  false
}

// Dijkstra's algorithm, backward from the goal along the open edges, for a resource that no edge
// improves. The one in the package `graph` only takes costs of 32 bits.
fn Network.least_costs_to(self, goal: Size, resource: Size, is_open: [Bool]) -> List<Left> {
  proved require @only_worsens(resource) and is_open.size == @edges.size
  claim result.size == @nodes.size and every id in 0..@edges.size {
    if is_open[id] { @is_no_shortcut(id, result, resource) }
  }

  var costs = List<Left>.filled(@nodes.size, out_of_reach), queue = Heap<(Left, Size)>()
  costs[goal] = 0
  queue.push((0, goal), (a, b) => a.0 < b.0)
  while queue.pop((a, b) => a.0 < b.0) is some((cost, node)) {
    invariant costs.size == @nodes.size
      and every item in queue.items() { item.1 < costs.size and costs[item.1] <= item.0 }
    invariant every e, each in @edges {
      queue.items().has((costs[each.to], each.to))
        or not is_open[e]
        or @is_no_shortcut(e, costs, resource)
    }

    if cost > costs[node] { continue }
    entrances = @nodes[node].entrances
    for at, id in entrances {
      invariant every e, each in @edges {
        queue.items().has((costs[each.to], each.to))
          or each.to == node
          or not is_open[e]
          or @is_no_shortcut(e, costs, resource)
      }

      invariant costs[node] == cost and every i in 0..at {
        if is_open[entrances[i]] { @is_no_shortcut(entrances[i], costs, resource) }
      }

      edge = @edges[id]
      total = cost + i128(edge.changes[resource]).abs()
      if is_open[id] and total < costs[edge.from] {
        costs[edge.from] = total
        queue.push((total, edge.from), (a, b) => a.0 < b.0)
      }
    }
  }

  costs
}

fn Network.edge_improves(self, resource: Size) -> Bool {
  claim result == any id in 0..@edges.size { @loss(id, resource) < 0 }

  better = @resources[resource].better
  @edges.any(edge => better.beats(edge.changes[resource], 0))
}

fn Network.never_improves(self, resource: Size) -> Bool {
  claim result == @only_worsens(resource)

  not @edge_improves(resource)
    and every node in 0..@nodes.size { @stop(node, resource).refill is none }
}
