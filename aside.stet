// Why a search sets a partial route aside, and the routes found so far that it needs for that.
//
// A label is set aside if no way of going on from it could add a worthwhile choice at the goal.
// Either it has an Obstacle, or it's outdone by a route. It's still kept, so it beats others as
// usual, but no edge is tried from it.
part of routes

// Why no way of going on from a label can end in a route.
type Obstacle = dead_end | outside_leeway | too_long

// What a search knows of its routes. Each index is only filled if it can set a label aside.
type Finds {
  has_any: Bool = false,
  // If the lead is decisive, the first kept label that ends a route. It outranks the worse ones.
  winner: Size? = none,
  // If the goal `uses_grades`, the routes that are best in what counts. They outgrade others.
  leaders: Leaders = Leaders {},
  // If nothing improves, an index of the kept labels that end a route. It's left empty when the
  // search's Front at the goal has just the same rows.
  finishers: Front = Front.new(),
}

// Routes, and an index of their grades. One that's still in the queue is here too, since it may
// beat labels that are ahead of it there.
type Leaders { labels: List<Label> = [], front: Front = Front.new() }

// Whether to set aside the label that was kept last.
fn Search.sets_aside(self, label: Label) -> Bool {
  proved require @order.may_follow(@kept, label) and label.amounts.size == @network.resources.size
  claim if result {
    @is_futile(label.position())
      or not is_short_enough(label.edge_count + 1, @goal.criteria.edge_limit)
  } else {
    is_short_enough(label.edge_count + 1, @goal.criteria.edge_limit)
  }

  @goal.obstacle_to(label) is not none or @is_outdone(label)
}

// Whether to set it aside after all, between two of its exits. The scout may have just found a
// route, or an earlier exit may have reached the goal at no cost, which puts it first in the queue.
inline fn Search.is_newly_outdone(self, label: Label) -> Bool {
  proved require label.amounts.size == @network.resources.size
  claim if result { @is_futile(label.position()) }

  @is_outdone_by(label, @queue.first()) or @is_outdone_by(label, @scout.found)
}

// A label is only `too_long` if the edge limit is all that's in its way.
fn Goal.obstacle_to(self, label: Label) -> Obstacle? {
  claim if result is none {
    is_short_enough(label.edge_count + 1, @criteria.edge_limit)
  } else {
    @is_out_of_reach(label.position())
      or @is_hopeless(label.position())
      or not is_short_enough(label.edge_count + 1, @criteria.edge_limit)
  }

  edges_left = @edges_left[label.node] else return :dead_end
  if not @leeways.all(leeway => leeway.allows(label)) { return :outside_leeway }

  // Going on takes an edge, even from the goal itself.
  if @criteria.allows(label.edge_count + max(edges_left, 1)) { none } else { :too_long }
}

// Whether the label that was kept last is outdone by the winner, a leader or a finisher. The order
// makes a finisher as good in the lead as this one could be on getting there, so their rows decide.
fn Search.is_outdone(self, label: Label) -> Bool {
  proved require @order.may_follow(@kept, label) and label.amounts.size == @network.resources.size
  claim if result { @is_futile(label.position()) }

  if @finds.winner is some(id) and @is_outdone_by(label, @kept[id]) { return true }
  if @is_outdone_by(label, @finds.leaders.rival_of(@goal.criteria.counted, label)) { return true }
  if not @goal.nothing_improves { return false }
  finishers = if @goal.needs_own_finishers() { @finds.finishers } else { @fronts[@goal.node] }
  id = finishers.find_rival(@network.row(label.amounts, @order.lead?.at)) else return false
  proof rival_outdoes(self, @kept[id], label)
  true
}

// Whether a label is outdone by one other, which has to end a route.
inline fn Search.is_outdone_by(self, label: Label, other: read Label?) -> Bool {
  proved require label.amounts.size == @network.resources.size
  proved require if other is some(found) { found.amounts.size == @network.resources.size }
  claim if result {
    other is some(found) and @outdoes(found.position(), label.position())
  }

  found = other else return false
  if not @goal.is_met_by(found) { return false }
  if @goal.nothing_improves and @network.is_as_good(found.amounts, label.amounts) { return true }
  if @order.outranks(found, label) { return true }

  // A tie in what counts isn't enough, since the label may yet win it by its exact totals.
  @goal.uses_grades and outgrades(@goal.criteria.counted, found.amounts, label.amounts)
}

// The Front at the goal won't do if a label there may miss the finish, or if its rows count edges.
// A route outdoes a label however many more edges it has.
fn Goal.needs_own_finishers(self) -> Bool {
  @nothing_improves and (not @criteria.finish.is_empty() or @criteria.edge_limit is not none)
}

// A search calls this for each label that it makes, and `note_kept` for each that it keeps.
inline fn Finds.note_made(edit self, goal: Goal, label: Label) {
  proved require @leaders.front.has_width(goal.criteria.counted.size)
  claim @leaders.front.has_width(goal.criteria.counted.size)
  claim identical(@leaders.labels, old @leaders.labels)
    or identical(@leaders.labels, old @leaders.labels + [label])

  if not goal.is_met_by(label) { return }
  @has_any = true
  if not goal.uses_grades { return }
  row = grades(goal.criteria.counted, label.amounts)
  if @leaders.front.find_rival(row) is not none { return }
  @leaders.front.add(@leaders.labels.size, row)
  @leaders.labels.push(label)
}

// The label is about to join those that are `kept`.
fn Finds.note_kept(
  edit self,
  network: Network,
  goal: Goal,
  order: Order,
  kept: [Label],
  label: Label,
) {
  proved require @point_into(network, goal, order, kept)
  claim @point_into(network, goal, order, kept + [label])

  if not goal.is_met_by(label) { return }
  if order.is_decisive and @winner is none { @winner = kept.size }
  if not goal.needs_own_finishers() { return }
  row = network.row(label.amounts, order.lead?.at)
  if @finishers.find_rival(row) is none { @finishers.add(kept.size, row) }
}

// Returns a route that beats or ties a label in what counts. No row in a Front beats another, so if
// this one only ties, then none beats the label.
fn Leaders.rival_of(self, counted: [Measure], label: Label) -> read Label? {
  proved require @front.has_width(counted.size)
  claim if result is some(rival) { @labels.has(rival) }

  if @labels.is_empty() { return none }
  @labels[try @front.find_rival(grades(counted, label.amounts))]
}
