// Why the check for gaining loops is right, whichever answer it gives.
//
// If no edge can lower a cost, then a walk loses at least the difference between the costs at its
// ends, and for a loop that's 0. If the parents run in a circle, then its edges lose at most that
// difference. They can't all lose just that, or each cost would have been set after the one before.
part of routes

spec fn Network.is_settled(self, id: Int, costs: [i128?], r: Int) -> Bool {
  0 <= id < @edges.size
    and costs.size == @nodes.size
    and if costs[@edges[id].from] is some(before) {
      costs[@edges[id].to] is some(after) and (@is_rationed(id) or after <= before + @loss(id, r))
    }
}

spec fn Network.are_reached(self, costs: [i128?], from: Int) -> Bool {
  every node, cost in costs {
    if cost is not none { @leads_to(from, node) }
  }
}

// Whether an edge gave its end the cost that it has. `times` says when each cost was last set.
spec fn Network.gave_cost(self, id: Int, costs: [i128?], times: [Int], r: Int) -> Bool {
  @edges.get(id) is some(edge)
    and costs.size == @nodes.size
    and times.size == @nodes.size
    and not @is_rationed(id)
    and costs[edge.from] is some(before)
    and costs[edge.to] is some(after)
    and before + @loss(id, r) <= after
    and (before + @loss(id, r) < after or times[edge.from] < times[edge.to])
}

spec fn Network.are_parents(self, parents: [Size?], costs: [i128?], times: [Int], r: Int) -> Bool {
  parents.size == @nodes.size
    and costs.size == @nodes.size
    and times.size == @nodes.size
    and every node, parent in parents {
      if parent is some(from) {
        any id, edge in @edges {
          edge.from == from and edge.to == node and @gave_cost(id, costs, times, r)
        }
      }
    }
}

spec data Trail { nodes: List<Size> }

// Whether each node is followed by its parent.
spec fn is_trail(nodes: [Size], parents: [Size?]) -> Bool {
  every i in 1..nodes.size {
    nodes[i - 1] < parents.size and parents[nodes[i - 1]] == nodes[i]
  }
}

spec fn is_cycle(nodes: [Size], parents: [Size?]) -> Bool {
  nodes.size > 1 and nodes[0] == nodes[nodes.size - 1] and is_trail(nodes, parents)
}

proof fn return_makes_cycle(nodes: [Size], last: Size, parents: [Size?]) {
  require is_trail(nodes + [last], parents), nodes.has(last)
  claim any trail: Trail { is_cycle(trail.nodes, parents) }

  if nodes.find_where(node => node == last) is some(at) {
    prove is_cycle(Trail { nodes: (nodes + [last])[at..] }.nodes, parents)
  }
}

proof fn walk_leads(network: Network, walk: Walk, from: Int, to: Int) {
  require network.joins(walk.edges, from, to)
  claim network.leads_to(from, to)
}

proof fn leads_on(network: Network, from: Int, id: Size) {
  require id < network.edges.size, network.leads_to(from, network.edges[id].from)
  claim network.leads_to(from, network.edges[id].to)

  edge = network.edges[id]
  prove every walk: Walk {
    if network.joins(walk.edges, from, edge.from) { network.leads_to(from, edge.to) }
  } by {
    walk_leads(network, Walk { edges: walk.edges + [id] }, from, edge.to)
  }
}

// The edges that gave a trail's nodes their costs, from its last node to its first.
spec fn Network.edges_along(
  self,
  nodes: [Size],
  parents: [Size?],
  costs: [i128?],
  times: [Int],
  r: Int,
) -> [Size] {
  require @are_parents(parents, costs, times, r), is_trail(nodes, parents)
  require nodes.size > 0, nodes[0] < @nodes.size, nodes[nodes.size - 1] < @nodes.size
  decreases nodes.size

  spec first = nodes[0]
  spec last = nodes[nodes.size - 1]
  spec rise = (costs[first] else 0) - (costs[last] else 0)
  claim @joins(result, last, first) and every id in result { not @is_rationed(id) }
  claim result.sum(id => @loss(id, r)) <= rise
  claim nodes.size == 1 or result.sum(id => @loss(id, r)) < rise or times[last] < times[first]

  if nodes.size == 1 { return [] }
  id = range_list(0, @edges.size).find_where(
    e => @edges.get(e) is some(edge)
      and edge.from == nodes[1]
      and edge.to == nodes[0]
      and @gave_cost(e, costs, times, r)
  ) else return []
  @edges_along(nodes[1..], parents, costs, times, r) + [id]
}

proof fn lap_gains(network: Network, lap: Walk, from: Int, node: Int, r: Int) {
  require 0 <= node < network.nodes.size,
    network.leads_to(from, node),
    network.is_gaining_loop(lap.edges, node, r)
  claim network.leads_to_gain(from, r)
}

proof fn cycle_gains(
  network: Network,
  parents: [Size?],
  costs: [i128?],
  times: [Int],
  from: Int,
  r: Int,
) {
  require network.are_parents(parents, costs, times, r), network.are_reached(costs, from)
  require any trail: Trail { is_cycle(trail.nodes, parents) }
  claim network.leads_to_gain(from, r)

  prove every trail: Trail {
    if is_cycle(trail.nodes, parents) { network.leads_to_gain(from, r) }
  } by {
    lap_gains(
      network,
      Walk { edges: network.edges_along(trail.nodes, parents, costs, times, r) },
      from,
      trail.nodes[0],
      r,
    )
  }
}

proof fn settled_walk(network: Network, costs: [i128?], edges: [Size], from: Int, to: Int, r: Int) {
  require costs.size == network.nodes.size, 0 <= from < costs.size, costs[from] is not none
  require every id in 0..network.edges.size { network.is_settled(id, costs, r) }
  require network.joins(edges, from, to)
  claim 0 <= to < costs.size and costs[to] is not none
  claim if every id in edges { not network.is_rationed(id) } {
    (costs[to] else 0) <= (costs[from] else 0) + edges.sum(id => network.loss(id, r))
  }

  if edges.last() is some(last) {
    settled_walk(network, costs, edges[..edges.size - 1], from, network.edges[last].from, r)
  }
}

proof fn settled_has_no_gain(network: Network, costs: [i128?], from: Int, r: Int) {
  require costs.size == network.nodes.size, 0 <= from < costs.size, costs[from] is not none
  require every id in 0..network.edges.size { network.is_settled(id, costs, r) }
  claim not network.leads_to_gain(from, r)

  prove every node in 0..costs.size {
    if network.leads_to(from, node) {
      every lap: Walk { not network.is_gaining_loop(lap.edges, node, r) }
    }
  } by {
    prove every way: Walk {
      if network.joins(way.edges, from, node) { costs[node] is not none }
    } by {
      settled_walk(network, costs, way.edges, from, node, r)
    }

    prove every lap: Walk {
      if network.joins(lap.edges, node, node) { not network.is_gaining_loop(lap.edges, node, r) }
    } by {
      settled_walk(network, costs, lap.edges, node, node, r)
    }
  }
}
