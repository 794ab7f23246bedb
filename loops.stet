// Finds the networks on which a search might never end.
//
// If no resource can improve without end, then any endless series of labels at a node has one that
// an earlier one is as good as (Dickson's lemma). Such a label is dropped, so the search ends. A
// refill always has a cap, which leaves only loops of edges that improve a resource with no cap.
//
// That argument isn't proved, but its two premises are: this file's check, and the claim on Search.
part of routes

fn Network.check_gains_are_bounded(self, from: Size) fails Problem {
  claim succeeds == every r in 0..@resources.size { not @may_gain_forever(from, r) }
  claim if fails problem {
    problem is :needs_work_limit(name)
      and any r, resource in @resources { resource.name == name and @may_gain_forever(from, r) }
  }

  for at, resource in @resources {
    if resource.cap is none and @edge_improves(at) and @has_gaining_loop(from, at) {
      fail :needs_work_limit(resource.name)
    }
  }
}

// Bellman-Ford, which stops as soon as the best paths so far run in a circle.
fn Network.has_gaining_loop(self, from: Size, resource: Size) -> Bool {
  claim result == @leads_to_gain(from, resource)

  is_rationed = @rationed_edges()
  sign = if @resources[resource].better is :lower { 1 } else { -1 }
  var costs = List<i128?>.filled(@nodes.size, none), parents = List<Size?>.filled(@nodes.size, none)
  var queue = Deque<Size>(), is_queued = List.filled(@nodes.size, false), updates = 0
  costs[from] = 0
  queue.push_back(from)
  proof walk_leads(self, Walk { edges: [] }, from, from)
  spec var times = costs.map(_ => 0)
  while queue.pop_front() is some(node) {
    invariant costs.size == @nodes.size
      and costs[from] is not none
      and is_queued.size == @nodes.size
    invariant every n in 0..@nodes.size {
      if is_queued[n] { queue.items().has(n) }
    }

    invariant @are_reached(costs, from)
    invariant @are_parents(parents, costs, times, resource)
      and every time in times { time <= updates }
    invariant every e, each in @edges {
      queue.items().has(each.from) or @is_settled(e, costs, resource)
    }

    is_queued[node] = false
    exits = @nodes[node].exits
    for at, id in exits {
      invariant costs.size == @nodes.size
        and costs[from] is not none
        and is_queued.size == @nodes.size
      invariant every n in 0..@nodes.size {
        if is_queued[n] { queue.items().has(n) }
      }

      invariant @are_reached(costs, from)
      invariant @are_parents(parents, costs, times, resource)
        and every time in times { time <= updates }
      invariant every e, each in @edges {
        queue.items().has(each.from) or each.from == node or @is_settled(e, costs, resource)
      }

      invariant queue.items().has(node)
        or every i in 0..at { @is_settled(exits[i], costs, resource) }

      edge = @edges[id]
      cost = costs[node] else panic("a node is only queued once it has a cost")
      total = cost + i128(edge.changes[resource]) * sign

      // A rationed edge can lead to an endless loop, but can't be part of one.
      if costs[edge.to] is some(known) and (known <= total or is_rationed[id]) { continue }
      proof leads_on(self, from, id)
      prove total == cost + @loss(id, resource)
      spec times = times.with_item_at(edge.to, updates + 1)
      costs[edge.to] = total
      parents[edge.to] = if is_rationed[id] { none } else { node }
      if not replace(edit is_queued[edge.to], true) { queue.push_back(edge.to) }

      // Looking this seldom costs constant time for each update.
      updates += 1
      if updates % @nodes.size == 0 and has_cycle(parents) {
        proof cycle_gains(self, parents, costs, times, from, resource)
        return true
      }
    }
  }

  proof settled_has_no_gain(self, costs, from, resource)
  false
}

// Says of each edge whether a route can only take it so many times, because it spends a resource
// that has a limit and never improves.
fn Network.rationed_edges(self) -> List<Bool> {
  claim result.size == @edges.size and every id in 0..@edges.size { result[id] == @is_rationed(id) }

  var is_rationed = List.filled(@edges.size, false)
  for at, resource in @resources {
    if resource.limit is none or not @never_improves(at) { continue }
    for id, edge in @edges {
      if edge.changes[at] != 0 { is_rationed[id] = true }
    }
  }

  is_rationed
}

fn has_cycle(parents: [Size?]) -> Bool {
  claim if result {
    any trail: Trail { is_cycle(trail.nodes, parents) }
  }

  var reached_from = List<Size?>.filled(parents.size, none)
  for first in 0..parents.size {
    var at = first
    spec var trail = List<Size>()
    while reached_from[at] is none {
      // The nodes that were reached from `first` lead to this one, each by its parent.
      invariant is_trail(trail + [at], parents)
      invariant every node, mark in reached_from {
        if mark is some(earlier) { earlier < first or (earlier == first and trail.has(node)) }
      }

      reached_from[at] = first
      spec trail = trail + [at]
      at = parents[at] else break
      if reached_from[at] == first {
        proof return_makes_cycle(trail, at, parents)
        return true
      }
    }
  }

  false
}
