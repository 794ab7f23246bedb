// What a search works out about its goal before it begins.
part of routes

type Goal {
  node: Size,
  criteria: Criteria,
  // The fewest edges that lead from each node to the goal, or none for a dead end.
  edges_left: List<Size?>,
  leeways: List<Leeway>,
  // The resources that no edge or refill improves, and whether that's all of them.
  never_improved: List<Size>,
  nothing_improves: Bool,
  // Whether nothing that counts can improve, and grades can show a route to be beaten where exact
  // totals can't. Otherwise their index would only cost time.
  uses_grades: Bool,
}

fn Goal.new(network: Network, node: Size, take criteria: Criteria) -> Goal {
  proved require criteria.suits(network)
  claim result.node == node and identical(result.criteria, old criteria) and result.suits(network)

  var never_improved = List<Size>()
  for at in 0..network.resources.size {
    if network.never_improves(at) { never_improved.push(at) }
  }

  nothing_improves = every at in 0..network.resources.size { never_improved.has(at) }
  is_coarse = 0 < criteria.counted.size < network.resources.size
    or criteria.counted.any(measure => measure.grain > 1)
  uses_grades = is_coarse and criteria.counted.all(measure => never_improved.has(measure.at))
  edges_left = network.fewest_edges_to(node)
  leeways = network.leeways(node, criteria.finish)
  Goal { node, criteria, edges_left, leeways, never_improved, nothing_improves, uses_grades }
}

// Whether a label ends a route. One that misses the finish is just a partial route at the goal.
fn Goal.is_met_by(self, label: Label) -> Bool {
  label.node == @node and @criteria.accepts(label.amounts)
}

// Returns the fewest edges that lead from a node to the goal.
inline fn Goal.distance_from(self, node: Size) -> Size {
  @edges_left[node] else panic("nothing goes on from a dead end")
}

// A breadth-first search, backward from the goal.
fn Network.fewest_edges_to(self, goal: Size) -> List<Size?> {
  claim @marks_every_way_to(goal, result)

  var counts = List<Size?>.filled(@nodes.size, none), queue = Deque<Size>()
  counts[goal] = 0
  queue.push_back(goal)
  while queue.pop_front() is some(node) {
    invariant every edge in @edges { queue.items().has(edge.to) or is_marked(edge, counts) }
    invariant is_frontier(queue.items(), counts)

    count = counts[node] else panic("a node is only queued once it has a count")
    entrances = @nodes[node].entrances
    for at, id in entrances {
      invariant every edge in @edges {
        queue.items().has(edge.to) or edge.to == node or is_marked(edge, counts)
      }

      invariant every i in 0..at { counts[@edges[entrances[i]].from] is not none }
      invariant counts[node] == count
        and counts[goal] == 0
        and is_frontier([node] + queue.items(), counts)

      from = @edges[id].from
      if counts[from] is none {
        counts[from] = count + 1
        queue.push_back(from)
      }
    }
  }

  counts
}
