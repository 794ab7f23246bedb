part of routes

// Either way the routes keep to every limit, and none of them beats another. If the work limit cut
// the search short, they're the best that it had found, and it may have missed better ones.
pub type Outcome = complete(List<Route>) | incomplete(List<Route>)

// A partial route. It's a kept label and one more edge, unless it's the one at the start.
type Label { node: Size, amounts: List<Int>, via: Via?, rank: i128 }

type Via { parent: Size, edge: Size }

// A label waits in the queue, and on its turn it's either dropped as beaten, or kept and extended.
type Search {
  order: Order,
  queue: Heap<Label> = Heap(),
  kept: List<Label> = [],
  // For each node, an index of the labels in `kept` that are there.
  fronts: List<Front>,
}

// Returns the routes that no other beats, given the starting amount of each resource. They're in
// order of their totals, best first, and just one stands for all that have the same totals.
//
// `work_limit` is the most times that the search may try an edge from a partial route. It's
// needed if a loop could improve a resource forever.
pub fn Network.search(self, from: Int, to: Int, start: [Int], work_limit: Size? = none) -> Outcome
    fails Problem {
  @check_start(from, start)
  @check_node(to)
  if work_limit is none { @check_gains_are_bounded(from) }

  var search = Search { order: Order.new(self, to), fronts: List.filled(@nodes.size, Front.new()) }
  search.offer(self, from, start, @no_changes(), none)

  // Once the work has run out, the queue is still emptied, since it may hold routes to the goal.
  var work = 0, is_complete = true
  while search.keep_next(self) is some(parent) {
    amounts = copy search.kept[parent].amounts
    for id in @nodes[search.kept[parent].node].exits {
      if work == work_limit {
        is_complete = false
        break
      }

      work += 1
      edge = @edges[id]
      search.offer(self, edge.to, amounts, edge.changes, Via { parent, edge: id })
    }
  }

  var routes = List<Route>()
  for id in @best_at(to, search.kept) {
    route = @follow(from, start, path_to(id, search.kept))
    routes.push(route else panic("a label is only made for a path within the limits"))
  }

  if is_complete { :complete(routes) } else { :incomplete(routes) }
}

// Queues the label that a step leads to, unless it breaks a limit or is already beaten.
fn Search.offer(edit self, network: Network, node: Size, before: [Int], changes: [Int], via: Via?) {
  entries = network.enter(node, before, changes) else return
  amounts = amounts_after(entries)
  if network.is_beaten(node, amounts, @kept, @fronts[node], network.row(amounts, @order.lead)) {
    return
  }

  rank =
    @order.rank(network, node, amounts, if via is some(last) { @kept[last.parent].rank } else { 0 })
  @queue.push(Label { node, amounts, via, rank }, (a, b) => network.goes_first(a, b))
}

// Keeps the next label that isn't beaten, and returns its position in `kept`.
fn Search.keep_next(edit self, network: Network) -> Size? {
  while @queue.pop((a, b) => network.goes_first(a, b)) is some(label) {
    row = network.row(label.amounts, @order.lead)
    if network.is_beaten(label.node, label.amounts, @kept, @fronts[label.node], row) { continue }
    @fronts[label.node].add(@kept.size, row)
    @kept.push(label)
    return @kept.size - 1
  }

  none
}

// The front only suggests a rival, since its rows may leave a resource out.
fn Network.is_beaten(
  self,
  node: Size,
  amounts: [Int],
  labels: [Label],
  front: Front,
  row: [Int],
) -> Bool {
  front.find_rival(row) is some(id)
    and labels[id].node == node
    and @is_as_good(labels[id].amounts, amounts)
}

// Returns a label's row in a Front.
fn Network.row(self, amounts: [Int], left_out: Size?) -> List<Int> {
  var row = List<Int>()
  for at, resource in @resources {
    if at != left_out { row.push(resource.better.cost(amounts[at])) }
  }

  row
}

// Returns the labels at a node that no other beats, in order. A label can be beaten by one that was
// kept after it, so being kept isn't enough.
fn Network.best_at(self, node: Size, labels: [Label]) -> List<Size> {
  var ids = List<Size>()
  for id, label in labels {
    if label.node == node { ids.push(id) }
  }

  // In this order, a label can only be beaten by an earlier one, and the first resource is settled.
  ids.sort_with((a, b) => @sorts_before(labels[a].amounts, labels[b].amounts))
  var best = List<Size>(), front = Front.new()
  for id in ids {
    row = @row(labels[id].amounts, 0)
    if @is_beaten(node, labels[id].amounts, labels, front, row) { continue }
    front.add(id, row)
    best.push(id)
  }

  best
}

fn path_to(id: Size, labels: [Label]) -> List<Size> {
  var path = List<Size>(), at = id
  while labels[at].via is some(via) {
    path.push(via.edge)
    at = via.parent
  }

  path.reverse()
  path
}

// Whether `a` is at least as good as `b` in every resource.
fn Network.is_as_good(self, a: [Int], b: [Int]) -> Bool {
  for at, resource in @resources {
    if resource.better.beats(b[at], a[at]) { return false }
  }

  true
}
