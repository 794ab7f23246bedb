// Which partial routes a search sets aside, because no way of going on from them could add a
// worthwhile choice at the goal. They're still kept, so they beat others as usual.
part of routes

// `edges_left` has the fewest edges that lead from each node to the goal, or none for a dead end.
// `never_improved` lists the resources that no edge or refill improves, which may be all of them.
// `uses_grades` says that nothing which counts can improve, and that grades can show a route to be
// beaten where exact totals can't. Otherwise their index would only cost time.
type Goal {
  node: Size,
  criteria: Criteria,
  edges_left: List<Size?>,
  leeways: List<Leeway>,
  never_improved: List<Size>,
  nothing_improves: Bool,
  uses_grades: Bool,
}

// Routes that were found, and an index of their grades. One that's still in the queue is here too,
// since it may beat labels that are ahead of it there.
type Leaders { labels: List<Label> = [], front: Front = Front.new() }

fn Goal.new(network: Network, node: Size, take criteria: Criteria) -> Goal {
  proved require criteria.suits(network)
  claim result.node == node and identical(result.criteria, old criteria) and result.suits(network)

  var never_improved = List<Size>()
  for at in 0..network.resources.size {
    if network.never_improves(at) { never_improved.push(at) }
  }

  nothing_improves = every at in 0..network.resources.size { never_improved.has(at) }
  is_coarse = 0 < criteria.counted.size < network.resources.size
    or criteria.counted.any(measure => measure.grain > 1)
  uses_grades = is_coarse and criteria.counted.all(measure => never_improved.has(measure.at))
  edges_left = network.fewest_edges_to(node)
  leeways = network.leeways(node, criteria.finish)
  Goal { node, criteria, edges_left, leeways, never_improved, nothing_improves, uses_grades }
}

// Whether a label ends a route. One that misses the finish is just a partial route at the goal.
fn Goal.is_met_by(self, label: Label) -> Bool {
  label.node == @node and @criteria.accepts(label.amounts)
}

// Returns the fewest edges from a label to the goal, or none if no way of going on gets there
// within the edge limit, or it's outside a leeway. Going on takes an edge, even from the goal
// itself.
fn Goal.distance_from(self, label: Label) -> Size? {
  claim if result is none {
    @is_out_of_reach(label.position())
      or @is_hopeless(label.position())
      or not is_short_enough(label.edge_count + 1, @criteria.edge_limit)
  } else {
    is_short_enough(label.edge_count + 1, @criteria.edge_limit)
  }

  edges_left = try @edges_left[label.node]
  if not @leeways.all(leeway => leeway.allows(label)) { return none }
  if @criteria.allows(label.edge_count + max(edges_left, 1)) { edges_left } else { none }
}

// The goal's own Front will do, unless a label there may miss the finish, or its rows count edges.
// A route outdoes a label however many more edges it has.
fn Goal.needs_finishers(self) -> Bool {
  @nothing_improves and (not @criteria.finish.is_empty() or @criteria.edge_limit is not none)
}

// A breadth-first search, backward from the goal.
fn Network.fewest_edges_to(self, goal: Size) -> List<Size?> {
  claim @marks_every_way_to(goal, result)

  var counts = List<Size?>.filled(@nodes.size, none), queue = Deque<Size>()
  counts[goal] = 0
  queue.push_back(goal)
  while queue.pop_front() is some(node) {
    invariant every edge in @edges { queue.items().has(edge.to) or is_marked(edge, counts) }
    invariant is_frontier(queue.items(), counts)

    count = counts[node] else panic("a node is only queued once it has a count")
    entrances = @nodes[node].entrances
    for at, id in entrances {
      invariant every edge in @edges {
        queue.items().has(edge.to) or edge.to == node or is_marked(edge, counts)
      }

      invariant every i in 0..at { counts[@edges[entrances[i]].from] is not none }
      invariant counts[node] == count
        and counts[goal] == 0
        and is_frontier([node] + queue.items(), counts)

      from = @edges[id].from
      if counts[from] is none {
        counts[from] = count + 1
        queue.push_back(from)
      }
    }
  }

  counts
}

// Whether the label that was kept last is outdone by the winner, by a leader, or by a kept one that
// ends a route. The order makes a kept one as good in the lead as this one could be on getting
// there, so their rows decide.
fn Search.is_outdone(self, label: Label) -> Bool {
  proved require @order.may_follow(@kept, label) and label.amounts.size == @network.resources.size
  claim if result { @is_futile(label.position()) }

  if @winner is some(id) and @is_outdone_by(label, @kept[id]) { return true }
  if @is_outdone_by(label, @leaders.rival_of(@goal.criteria.counted, label)) { return true }
  if not @goal.nothing_improves { return false }
  row = @network.row(label.amounts, @order.lead?.at)
  front = if @goal.needs_finishers() { @finishers } else { @fronts[@goal.node] }
  id = front.find_rival(row) else return false
  proof rival_outdoes(self, @kept[id], label)
  true
}

// Whether a label is outdone by one other, which needn't be in the goal's Front.
inline fn Search.is_outdone_by(self, label: Label, other: read Label?) -> Bool {
  proved require label.amounts.size == @network.resources.size
  proved require if other is some(found) { found.amounts.size == @network.resources.size }
  claim if result {
    other is some(found) and @outdoes(found.position(), label.position())
  }

  found = other else return false
  if not @goal.is_met_by(found) { return false }
  if @goal.nothing_improves and @network.is_as_good(found.amounts, label.amounts) { return true }
  if @order.outranks(found, label) { return true }

  // A tie in what counts isn't enough, since the label may yet win it by its exact totals.
  @goal.uses_grades and outgrades(@goal.criteria.counted, found.amounts, label.amounts)
}

fn Leaders.offer(edit self, counted: [Measure], label: Label) {
  proved require @front.has_width(counted.size)
  claim @front.has_width(counted.size)
  claim identical(@labels, old @labels) or identical(@labels, old @labels + [label])

  row = grades(counted, label.amounts)
  if @front.find_rival(row) is not none { return }
  @front.add(@labels.size, row)
  @labels.push(label)
}

// Returns a route that beats or ties a label in what counts. No row in a Front beats another, so if
// this one only ties, then none beats the label.
fn Leaders.rival_of(self, counted: [Measure], label: Label) -> read Label? {
  proved require @front.has_width(counted.size)
  claim if result is some(rival) { @labels.has(rival) }

  if @labels.is_empty() { return none }
  @labels[try @front.find_rival(grades(counted, label.amounts))]
}
