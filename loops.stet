// Finds the networks on which a search might never end.
//
// If no resource can improve without end, then any endless series of labels at a node has one that
// an earlier one is as good as (Dickson's lemma). Such a label is dropped, so the search ends. A
// refill always has a cap, which leaves only loops of edges that improve a resource with no cap.
//
// That argument isn't proved, but its two premises are: this file's check, and the claim on Search.
//
// A search with an edge limit needs no check, since only so many paths are short enough.
part of routes

fn Network.check_gains_are_bounded(self, from: Size) fails Problem {
  claim succeeds == every r in 0..@resources.size { not @may_gain_forever(from, r) }
  claim if fails problem {
    problem is :needs_work_limit(name)
      and any r, resource in @resources { resource.name == name and @may_gain_forever(from, r) }
  }

  for at, resource in @resources {
    if resource.cap is none and @edge_improves(at) and @has_gaining_loop(from, at) {
      fail :needs_work_limit(resource.name)
    }
  }
}

// Bellman-Ford, which stops as soon as the best paths so far run in a circle. A node is due if its
// cost has changed since its exits were last tried.
fn Network.has_gaining_loop(self, from: Size, resource: Size) -> Bool {
  claim result == @leads_to_gain(from, resource)

  is_rationed = @rationed_edges()
  sign = if @resources[resource].better is :lower { 1 } else { -1 }
  losses = @edges.map(edge => i128(edge.changes[resource]) * sign)
  var costs = List<i128?>.filled(@nodes.size, none), parents = List<Size?>.filled(@nodes.size, none)
  var queue = Deque<Size>(), is_due = List.filled(@nodes.size, false), updates = 0
  var is_seen = List.filled(@nodes.size, false), left_in_round = 0
  costs[from] = 0
  is_due[from] = true
  queue.push_back(from)
  proof walk_leads(self, Walk { edges: [] }, from, from)
  spec var times = costs.map(_ => 0)
  loop {
    invariant costs.size == @nodes.size and costs[from] is not none and is_due.size == @nodes.size
    invariant every n in 0..@nodes.size {
      if is_due[n] { queue.items().has(n) }
    }

    invariant @are_reached(costs, from)
    invariant @are_parents(parents, costs, times, resource)
      and every time in times { time <= updates }
    invariant every e, each in @edges { is_due[each.from] or @is_settled(e, costs, resource) }

    // Each round first follows the edges that would pass a gain on, as Goldberg and Radzik's does.
    // Otherwise a gain would only move one edge in a round. The answer doesn't depend on this.
    if left_in_round == 0 {
      due = queue.filter_map(node => if is_due[node] { node } else { none })
      downstream = @postorder(due, edit is_seen, id => {
        known = costs[@edges[id].to] else return true
        not is_rationed[id] and costs[@edges[id].from] is some(cost) and cost + losses[id] <= known
      })

      for node in downstream { queue.push_front(node) }
      left_in_round = queue.size
    }

    node = queue.pop_front() else break
    left_in_round -= 1
    if not replace(edit is_due[node], false) { continue }
    exits = @nodes[node].exits
    for at, id in exits {
      invariant costs.size == @nodes.size and costs[from] is not none and is_due.size == @nodes.size
      invariant every n in 0..@nodes.size {
        if is_due[n] { queue.items().has(n) }
      }

      invariant @are_reached(costs, from)
      invariant @are_parents(parents, costs, times, resource)
        and every time in times { time <= updates }
      invariant every e, each in @edges {
        is_due[each.from] or each.from == node or @is_settled(e, costs, resource)
      }

      invariant is_due[node] or every i in 0..at { @is_settled(exits[i], costs, resource) }

      edge = @edges[id]
      cost = costs[node] else panic("a node is only due once it has a cost")
      total = cost + losses[id]

      // A rationed edge can lead to an endless loop, but can't be part of one.
      if costs[edge.to] is some(known) and (known <= total or is_rationed[id]) { continue }
      proof leads_on(self, from, id)
      prove total == cost + @loss(id, resource)
      spec times = times.with_item_at(edge.to, updates + 1)
      costs[edge.to] = total
      parents[edge.to] = if is_rationed[id] { none } else { node }
      if not replace(edit is_due[edge.to], true) { queue.push_back(edge.to) }

      // Looking this seldom costs constant time for each update.
      updates += 1
      if updates % @nodes.size == 0 and has_cycle(parents) {
        proof cycle_gains(self, parents, costs, times, from, resource)
        return true
      }
    }
  }

  proof settled_has_no_gain(self, costs, from, resource)
  false
}

// Returns the nodes that the chosen edges lead to from `starts`, each after those that it leads to,
// unless they form a loop. `is_seen` is all false before and after. The package `graph` would make
// that list on each call, which is too slow for many small rounds.
fn Network.postorder(
  self,
  starts: [Size],
  edit is_seen: [Bool],
  is_chosen: fn(Size) -> Bool,
) -> List<Size> {
  var order = List<Size>(), path = List<(Size, Size)>()
  for start in starts {
    if not replace(edit is_seen[start], true) { path.push((start, 0)) }
    while path.pop() is some((node, exit)) {
      if @nodes[node].exits.get(exit) is some(id) {
        path.push((node, exit + 1))
        to = @edges[id].to
        if is_chosen(id) and not replace(edit is_seen[to], true) { path.push((to, 0)) }
      } else {
        order.push(node)
      }
    }
  }

  for node in order { is_seen[node] = false }
  order
}

// Says of each edge whether a route can only take it so many times, because it spends a resource
// that has a limit and never improves.
fn Network.rationed_edges(self) -> List<Bool> {
  claim result.size == @edges.size and every id in 0..@edges.size { result[id] == @is_rationed(id) }

  var is_rationed = List.filled(@edges.size, false)
  for at, resource in @resources {
    if resource.limit is none or not @never_improves(at) { continue }
    for id, edge in @edges {
      if edge.changes[at] != 0 { is_rationed[id] = true }
    }
  }

  is_rationed
}

fn has_cycle(parents: [Size?]) -> Bool {
  claim if result {
    any trail: Trail { is_cycle(trail.nodes, parents) }
  }

  var reached_from = List<Size?>.filled(parents.size, none)
  for first in 0..parents.size {
    var at = first
    spec var trail = List<Size>()
    while reached_from[at] is none {
      // The nodes that were reached from `first` lead to this one, each by its parent.
      invariant is_trail(trail + [at], parents)
      invariant every node, mark in reached_from {
        if mark is some(earlier) { earlier < first or (earlier == first and trail.has(node)) }
      }

      reached_from[at] = first
      spec trail = trail + [at]
      at = parents[at] else break
      if reached_from[at] == first {
        proof return_makes_cycle(trail, at, parents)
        return true
      }
    }
  }

  false
}
