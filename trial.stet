// Keeps an edge limit that's too high to matter from slowing a search down.
//
// With an edge limit, a search keeps each partial route that has fewer edges than those which beat
// it. That surplus work can be hundreds of times the rest. So once it shows, a trial search begins,
// which has no edge limit. If that ends first, and its routes are all short enough, then they're
// the answer. Otherwise it's thrown away.
//
// Neither is sure to be the quicker, so they take turns. The search earns its turns by the trial's
// partial routes that are too long for the edge limit. So a trial runs alone while the limit is out
// of its reach, and takes little from a search whose limit is tight.
part of routes

// What each such partial route earns, unless the trial has routes and they're all short enough.
// Then the limit is unlikely to matter, and it earns one turn.
const turns_in_doubt = 8

// Returns the trial's routes, if they're the answer. Otherwise the search has to be run to its end.
fn Search.race_trial(edit self) -> List<Route>? {
  proved require @is_up_to_date()
    and @from < @network.nodes.size
    and @start.size == @network.resources.size
  claim @is_same_search(old self)
  claim if fails problem {
    problem is :too_large(name)
      and @network.can_overflow(name, @from, @start, @goal.criteria.edge_limit)
  }

  claim if succeeds { @is_up_to_date() }
  claim if succeeds and result is some(found) {
    @network.is_shortlist(@goal.criteria.counted, found) and every route in found {
      @network.is_route(route, @from, @goal.node, @start)
        and @goal.criteria.is_met(route.totals)
        and is_short_enough(route.edge_count(), @goal.criteria.edge_limit)
    }
  }

  // The trial answers for every path, and so for those that are short enough.
  claim if succeeds and result is some(found) {
    every path: List<Size> {
      @network.answers_for(@goal.criteria, found, @goal.node, @network.end_of(@from, @start, path))
    }
  }

  while not @is_bloated(0) {
    invariant @is_same_search(old self) and @is_up_to_date()

    if not @advance() { return none }
  }

  goal = Goal { ..@goal, criteria: Criteria { ..@goal.criteria, edge_limit: none } }
  var trial = Search.new(@network, @from, @start, goal, Order { ..@order, counts_edges: false })
  var earned = 0, longest: Size? = none
  spec first = trial
  loop {
    invariant @is_same_search(old self) and @is_up_to_date()
    invariant trial.is_same_search(first) and trial.is_up_to_date()

    if not @is_bloated(earned) {
      if not @advance() { return none }
      continue
    }

    // The search may never have to take the step that's too large.
    has_advanced = trial.advance() catch _ { return none }
    if not has_advanced { break }
    label = trial.kept[trial.kept.size - 1]
    if goal.is_met_by(label) { longest = max(longest else 0, label.edge_count) }
    if goal.distance_from(label) is not none and @goal.distance_from(label) is none {
      is_promising = longest is some(count) and @goal.criteria.allows(count)
      earned += if is_promising { 1 } else { turns_in_doubt }
    }
  }

  trade_offs = trial.best_routes(goal.node)
  spec all = trade_offs
  routes = @network.pick(goal.criteria, trade_offs)
  prove every path: List<Size> {
    @network.answers_for(goal.criteria, routes, goal.node, @network.end_of(@from, @start, path))
  } by {
    closed_answers_all(trial, none, all, routes, path)
  }

  if routes.all(route => @goal.criteria.allows(route.edges_taken)) { routes } else { none }
}

// Whether it's the trial's turn. Once it has met the edge limit, it only goes on while the surplus
// is most of the search's work.
fn Search.is_bloated(self, earned: Size) -> Bool {
  if earned == 0 { 8 * @surplus > @kept.size } else { 2 * @surplus > @kept.size + earned }
}

// Estimates how much of the work of keeping a label is only due to its edges, which are the last of
// its row. They make a row of two into one of three, and a Front has to scan those. Scanning a few
// hundred takes as long as keeping one more label.
fn surplus_of(front: Front, row: [Int]) -> Size {
  proved require front.has_width(row.size) and row.size > 0

  scanning = front.scan_length() / 256
  if row.size == 3 and scanning > 0 { return scanning }
  if front.has_rival_but_for_last(row) { 1 } else { 0 }
}

// Keeps the next label, and tries each edge from it unless it's set aside. Returns false if there's
// none left. This is `run`'s step, with no work limit or scout.
fn Search.advance(edit self) -> Bool {
  proved require @is_up_to_date()
  claim @is_same_search(old self)
  claim if fails problem {
    problem is :too_large(name)
      and @network.can_overflow(name, @from, @start, @goal.criteria.edge_limit)
  }

  claim if succeeds { @is_up_to_date() and (result or @queue.labels().is_empty()) }

  parent = @keep_next(counts_surplus: @order.counts_edges) else return false
  if @goal.distance_from(@kept[parent]) is none or @is_outdone(@kept[parent]) { return true }
  exits = @network.nodes[@kept[parent].node].exits
  spec kept = @kept
  for at, id in exits {
    invariant @is_same_search(old self) and identical(@kept, kept)
    invariant @covers(@network.entered(@from, @start, @network.zeros(), 0))
      and @has_extended(parent, none)
    invariant every i in 0..at { @covers(@network.extended(@kept[parent], exits[i])) }

    if @is_outdone_by(@kept[parent], @queue.first()) { break }
    @extend(parent, id)
  }

  true
}
