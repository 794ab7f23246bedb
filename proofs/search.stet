// Why a complete search misses nothing.
//
// A label stands for a position if it's at the same node and at least as good in every resource,
// and, if edges count, has no more of them. The search ends with a label that stands for the start,
// and one for every step from a label that isn't futile and has an edge to spare. Since better
// stays better, the end of every path that's short enough then has one or is futile, by induction
// on the path.
part of routes

spec fn Label.position(self) -> Position {
  Position { node: @node, amounts: @amounts, edge_count: @edge_count }
}

// Whether a label is just what its last step leads to, and that step's numbers fit.
spec fn Network.is_true(self, label: Label, kept: [Label], from: Size, start: [Int]) -> Bool {
  reached = if label.via is some(via) {
    if via.parent < kept.size { @extended(kept[via.parent], via.edge) } else { none }
  } else {
    @entered(from, start, @zeros(), 0)
  }

  reached == label.position()
    and label.node < @nodes.size
    and label.amounts.size == @resources.size
    and if label.via is some(via) {
      @fits(label.node, kept[via.parent].amounts, @edges[via.edge].changes)
    } else {
      @fits(from, start, @zeros())
    }
}

// Whether each label is true, and comes after its parent.
spec fn Network.are_true(self, kept: [Label], from: Size, start: [Int]) -> Bool {
  (every label in kept { @is_true(label, kept, from, start) }) and every id, label in kept {
    if label.via is some(via) { via.parent < id }
  }
}

spec fn Network.fits(self, node: Size, before: [Int], changes: [Int]) -> Bool {
  @is_step(node, before, changes) and every r in 0..@resources.size {
    not @resources[r].overflows(before[r], changes[r], @stop(node, r))
  }
}

spec fn path_to(at: Int, labels: [Label]) -> [Size] {
  decreases max(at, 0)
  claim result.size <= max(at, 0)

  label = labels.get(at) else return []
  if label.via is some(via) and via.parent < at {
    path_to(via.parent, labels) + [via.edge]
  } else {
    []
  }
}

proof fn kept_is_reached(network: Network, kept: [Label], from: Size, start: [Int], at: Int) {
  require network.are_true(kept, from, start), 0 <= at < kept.size
  decreases at
  claim network.end_of(from, start, path_to(at, kept)) == kept[at].position()

  if kept[at].via is some(via) { kept_is_reached(network, kept, from, start, via.parent) }
}

spec fn Network.extended(self, label: Label, id: Int) -> Position? {
  if not 0 <= id < @edges.size or @edges[id].from != label.node { return none }
  @entered(@edges[id].to, label.amounts, @edges[id].changes, label.edge_count + 1)
}

// Whether a label is at a position's node and at least as good in every resource, and, if edges
// count, has no more of them.
spec fn Order.stands_for(self, network: Network, label: Label, position: Position) -> Bool {
  label.node == position.node
    and network.is_no_worse(label.amounts, position.amounts)
    and if @counts_edges { label.edge_count <= position.edge_count }
}

// A step that breaks a limit has no position, and needs no label.
spec fn Order.has_stand_in(self, network: Network, labels: [Label], position: Position?) -> Bool {
  if position is some(reached) {
    any label in labels { @stands_for(network, label, reached) }
  }
}

// Whether a kept or queued label stands for a position, in edges too if they count.
spec fn Search.covers(self, position: Position?) -> Bool {
  @order.has_stand_in(@network, @kept, position)
    or @order.has_stand_in(@network, @queue.labels(), position)
}

// Whether nothing has been lost since an earlier state of the search.
spec fn Search.covers_all_of(self, earlier: Search) -> Bool {
  every position: Position {
    if earlier.covers(position) { @covers(position) }
  } and if earlier.scout.found is not none { @scout.reached() == earlier.scout.reached() }
}

spec fn Search.covers_all_tries(self) -> Bool {
  @scout.accounts_for_all_tries()
    and every Search.extend(earlier, parent, id) returned _ { @covers(earlier.tried(parent, id)) }
}

// Whether the work that's been done since an earlier state is just the edges that were tried.
spec fn Search.has_counted_tries(self, earlier: Search) -> Bool {
  @work.done == earlier.work.done + tries() and if earlier.work.is_cut_short { @work.is_cut_short }
}

// Whether a problem is the true report of a step that's too large, within the search's edge limit.
spec fn Search.is_overflow(self, problem: Problem) -> Bool {
  problem is :too_large(name)
    and @network.can_overflow(name, @from, @start, @goal.criteria.edge_limit)
}

spec fn Search.is_next(self, next: Candidate) -> Bool {
  @queue.labels().first() is some(label)
    and label.node == next.node
    and next.row == @order.row_of(@network, label)
    and next.node < @fronts.size
    and not @fronts[next.node].has_rival(next.row)
    and not @order.has_stand_in(@network, @kept, label.position())
}

spec fn Search.is_same_search(self, earlier: Search) -> Bool {
  identical(@network, earlier.network)
    and @from == earlier.from
    and @start == earlier.start
    and identical(@goal, earlier.goal)
    and identical(@order, earlier.order)
    and @work.limit == earlier.work.limit
}

// Whether a label is futile, has used all its edges, or has had every edge tried.
spec fn Search.is_done_with(self, label: Label) -> Bool {
  @is_futile(label.position())
    or not is_short_enough(label.edge_count + 1, @goal.criteria.edge_limit)
    or every id in 0..@network.edges.size { @covers(@network.extended(label, id)) }
}

// Whether it's done with each of the first `count` labels that it kept, unless it was cut short.
spec fn Search.has_extended(self, count: Int) -> Bool {
  opaque
  @work.is_cut_short or every at in 0..min(count, @kept.size) { @is_done_with(@kept[at]) }
}

// What a search has dealt with stays dealt with.
proof fn extended_stays_extended(earlier: Search, later: Search, count: Int) {
  require later.is_same_search(earlier), later.covers_all_of(earlier)
  require 0 <= count <= min(earlier.kept.size, later.kept.size)
  require identical(later.kept[..count], earlier.kept[..count])
  require if earlier.work.is_cut_short { later.work.is_cut_short }
  claim if earlier.has_extended(count) { later.has_extended(count) }

  prove every position: Position {
    if earlier.is_futile(position) { later.is_futile(position) }
  }
}

// Whether the search has begun, and has dealt with every label that it has kept.
spec fn Search.is_up_to_date(self) -> Bool {
  opaque
  @covers(@network.entered(@from, @start, @network.zeros(), 0)) and @has_extended(@kept.size)
}

spec fn Search.is_finished(self) -> Bool { @is_up_to_date() and @queue.labels().is_empty() }

spec fn Search.is_closed(self) -> Bool { @is_finished() and not @work.is_cut_short }

proof fn closed_covers_all(search: Search, path: [Size]) {
  require search.is_closed(), is_short_enough(path.size, search.goal.criteria.edge_limit)
  claim if search.network.end_of(search.from, search.start, path) is some(end) {
    search.order.has_stand_in(search.network, search.kept, end) or search.is_futile(end)
  }

  Search { network, from, start, order, kept, .. } = search
  if path.last() is some(id) and network.end_of(from, start, path) is some(end) {
    closed_covers_all(search, path[..path.size - 1])
    if network.end_of(from, start, path[..path.size - 1]) is some(before) {
      hopeless_stays_hopeless(network, search.goal, before, id)
      prove every found: Position {
        if search.outdoes(found, before) { search.outdoes(found, end) }
      } by {
        outdone_stays_outdone(search, found, before, id)
      }

      if kept.first_where(label => order.stands_for(network, label, before)) is some(label) {
        edge = network.edges[id]
        worse_is_hopeless(network, search.goal, label, before)
        better_steps_better(network, edge.to, label.amounts, before.amounts, edge.changes)
        prove every found: Position {
          if search.outdoes(found, label.position()) { search.outdoes(found, before) }
        } by {
          if search.goal.outgrades(found.amounts, label.amounts) {
            outgraded_stays_outgraded(
              network, search.goal, found.amounts, label.amounts, before.amounts,
            )
          }
        }

        prove search.is_futile(before)
          or order.has_stand_in(network, kept, network.extended(label, id))
      }
    }
  }
}

// Routes that account for all that a closed search kept or scouted leave no path unanswered.
proof fn closed_answers_all(search: Search, all: [Route], picked: [Route], path: [Size]) {
  spec network = search.network
  spec goal = search.goal

  require search.is_closed(), network.stand_in_for(goal.criteria, picked, all)
  require is_short_enough(path.size, goal.criteria.edge_limit)
  require network.accounts_for(all, goal.node, search.scout.reached())
  require every label in search.kept { network.accounts_for(all, goal.node, label.position()) }

  claim network.answers_for(
    goal.criteria,
    picked,
    goal.node,
    network.end_of(search.from, search.start, path),
  )

  closed_covers_all(search, path)
  if network.end_of(search.from, search.start, path) is some(end)
      and end.node == goal.node
      and goal.criteria.is_met(end.amounts) {
    picked_answer(network, goal.criteria, picked, all, goal.node)
    hopeless_misses_finish(network, goal, end)
    prove every found: Position {
      if network.accounts_for(all, goal.node, found) and search.outdoes(found, end) {
        network.has_as_welcome(goal.criteria.counted, picked, end.amounts)
      }
    } by {
      if goal.outgrades(found.amounts, end.amounts) {
        picked_will_do(network, goal.criteria, picked, all, found.amounts, end.amounts)
      } else if search.outranks(found, end) {
        outranking_is_welcome(search, found, end)
      } else {
        prove network.accounts_for(all, goal.node, end)
      }
    }
  }
}

proof fn better_steps_better(network: Network, node: Size, a: [Int], b: [Int], changes: [Int]) {
  require a.size == b.size, network.is_no_worse(a, b), network.can_enter(node, b, changes)
  claim network.can_enter(node, a, changes)
  claim network.is_no_worse(
    network.after_entering(node, a, changes),
    network.after_entering(node, b, changes),
  )
}
