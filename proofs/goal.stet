// What a Goal knows of its network.
part of routes

spec fn is_marked(edge: Edge, counts: [Size?]) -> Bool {
  edge.from < counts.size
    and edge.to < counts.size
    and if counts[edge.to] is some(after) {
      counts[edge.from] is some(before) and before <= after + 1
    }
}

// Whether the queued nodes are in order of their counts, and no count is more than 1 above theirs.
spec fn is_frontier(queued: [Size], counts: [Size?]) -> Bool {
  (every node in queued {
    node < counts.size
      and counts[node] is some(count)
      and every other in counts { (other else 0) <= count + 1 }
  })
    and every j in 0..queued.size {
      every i in 0..j { (counts[queued[i]] else 0) <= (counts[queued[j]] else 0) }
    }
}

// Whether the goal's count is 0, and each node that has an edge to one with a count has one that's
// at most 1 higher. So no way to the goal has fewer edges than a node's count.
spec fn Network.marks_every_way_to(self, goal: Size, counts: [Size?]) -> Bool {
  counts.size == @nodes.size
    and goal < counts.size
    and counts[goal] == 0
    and every edge in @edges { is_marked(edge, counts) }
}

spec fn Goal.suits(self, network: Network) -> Bool {
  opaque
  network.marks_every_way_to(@node, @edges_left)
    and @criteria.suits(network)
    and (every leeway in @leeways { leeway.suits(network, @node, @criteria.finish) })
    and (every r in @never_improved { network.only_worsens(r) })
    and (if @nothing_improves {
      every r in 0..network.resources.size { network.only_worsens(r) }
    })
    and if @uses_grades {
      every measure in @criteria.counted { network.only_worsens(measure.at) }
    }
}

// Whether a position is in a dead end, or too far from the goal for the edge limit.
spec fn Goal.is_out_of_reach(self, position: Position) -> Bool {
  position.node < @edges_left.size
    and if @edges_left[position.node] is some(edges_left) {
      not is_short_enough(position.edge_count + edges_left, @criteria.edge_limit)
    }
}

// Whether each of the labels would be short enough with `more` edges.
spec fn Goal.allows_each(self, labels: [Label], more: Int) -> Bool {
  every label in labels {
    is_short_enough(label.edge_count + more, @criteria.edge_limit)
  }
}
