// Finds the networks on which a search might never end.
//
// If no resource can improve without end, then any endless series of labels at a node has one that
// an earlier one is as good as (Dickson's lemma). Such a label is dropped, so the search ends. A
// refill always has a cap, which leaves only loops of edges that improve a resource with no cap.
part of routes

fn Network.check_gains_are_bounded(self, from: Size) fails Problem {
  for at, resource in @resources {
    if resource.cap is none and @edge_improves(at) and @has_gaining_loop(from, at) {
      fail :needs_work_limit(resource.name)
    }
  }
}

// Bellman-Ford, which stops as soon as the best paths so far run in a circle.
fn Network.has_gaining_loop(self, from: Size, resource: Size) -> Bool {
  is_rationed = @rationed_edges()
  sign = if @resources[resource].better is :lower { 1 } else { -1 }
  var costs = List<i128?>.filled(@nodes.size, none), parents = List<Size?>.filled(@nodes.size, none)
  var queue = Deque<Size>(), is_queued = List.filled(@nodes.size, false), updates = 0
  costs[from] = 0
  queue.push_back(from)
  while queue.pop_front() is some(node) {
    is_queued[node] = false
    for id in @nodes[node].exits {
      edge = @edges[id]
      cost = costs[node] else panic("a node is only queued once it has a cost")
      total = cost + i128(edge.changes[resource]) * sign

      // A rationed edge can lead to an endless loop, but can't be part of one.
      if costs[edge.to] is some(known) and (known <= total or is_rationed[id]) { continue }
      costs[edge.to] = total
      parents[edge.to] = if is_rationed[id] { none } else { node }
      if not replace(edit is_queued[edge.to], true) { queue.push_back(edge.to) }

      // Looking this seldom costs constant time for each update.
      updates += 1
      if updates % @nodes.size == 0 and has_cycle(parents) { return true }
    }
  }

  false
}

// Says of each edge whether a route can only take it so many times, because it spends a resource
// that has a limit and never improves.
fn Network.rationed_edges(self) -> List<Bool> {
  var is_rationed = List.filled(@edges.size, false)
  for at, resource in @resources {
    if resource.limit is none or not @never_improves(at) { continue }
    for id, edge in @edges {
      if edge.changes[at] != 0 { is_rationed[id] = true }
    }
  }

  is_rationed
}

fn has_cycle(parents: [Size?]) -> Bool {
  var reached_from = List<Size?>.filled(parents.size, none)
  for first in 0..parents.size {
    var at = first
    while reached_from[at] is none {
      reached_from[at] = first
      at = parents[at] else break
      if reached_from[at] == first { return true }
    }
  }

  false
}
