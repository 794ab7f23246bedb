// Keeps an edge limit that's too high to matter from slowing a search down.
//
// With an edge limit, a search keeps each partial route that has fewer edges than those which beat
// it. That surplus work can be hundreds of times the rest. So once it shows, a trial search begins,
// which has no edge limit. If that ends first, and its routes are all short enough, then they're
// the answer. Otherwise it's thrown away.
//
// Neither is sure to be the quicker, so they take turns. The search earns its turns by the trial's
// partial routes that are too long for the edge limit. So a trial runs alone while the limit is out
// of its reach, and takes little from a search whose limit is tight.
part of routes

// A trial redoes the search's work from the start, so it waits until the surplus is more than one
// part in this many of that work. On the benchmark's grids, waiting for half lets the surplus get
// out of hand, and beginning sooner than this gains almost nothing.
const surplus_parts = 8

// What a partial route that's too long earns the search, unless the trial has routes and they're
// all short enough. Then the limit is unlikely to matter, and it earns one turn.
const turns_in_doubt = 8

// What decides whose turn it is. Work is measured in labels kept.
type Race {
  // How much work the search has done only because it compares edges.
  surplus: Size = 0,
  has_met_limit: Bool = false,
  earned: Size = 0,
  // The most edges that any of the trial's routes has.
  longest: Size? = none,
}

fn Race.needs_trial(self, search: Search) -> Bool { surplus_parts * @surplus > search.kept.size }

// Once the trial has met the limit, it only goes on while the surplus outweighs the rest of the
// search's work and the turns that the search has earned.
fn Race.is_trials_turn(self, search: Search) -> Bool {
  not @has_met_limit or @surplus > search.kept.size - @surplus + @earned
}

// Returns the trial's routes, if they're the answer. Otherwise the search has to be run to its end.
fn Search.race_trial(edit self) -> List<Route>? {
  proved require @order.counts_edges and @work.limit is none
  proved require @is_up_to_date()
    and @from < @network.nodes.size
    and @start.size == @network.resources.size
  claim @is_same_search(old self)
  claim if fails problem { @is_overflow(problem) }
  claim if succeeds { @is_up_to_date() }
  claim if succeeds { Search.new never failed and Search.answer never failed }
  claim if succeeds {
    every Search.advance(search, _) failed _ { search.has_no_edge_limit() }
  }

  claim if succeeds and result is some(found) {
    @network.is_shortlist(@goal.criteria.counted, found) and every route in found {
      @network.is_route(route, @from, @goal.node, @start)
        and @goal.criteria.is_met(route.totals)
        and is_short_enough(route.edge_count(), @goal.criteria.edge_limit)
    }
  }

  // The trial answers for every path, and so for those that are short enough.
  claim if succeeds and result is some(found) {
    every path: List<Size> {
      @network.answers_for(@goal.criteria, found, @goal.node, @network.end_of(@from, @start, path))
    }
  }

  var race = Race {}
  while not race.needs_trial(self) {
    invariant @is_same_search(old self) and @is_up_to_date() and Search.advance never failed

    if not @take_turn(edit race) { return none }
  }

  goal = Goal { ..@goal, criteria: Criteria { ..@goal.criteria, edge_limit: none } }
  order = Order { ..@order, counts_edges: false }
  var trial = Search.new(@network, @from, @start, goal, order, work_limit: none)
  spec first = trial
  loop {
    invariant @is_same_search(old self) and @is_up_to_date() and Search.advance never failed
    invariant trial.is_same_search(first) and trial.is_up_to_date()

    if not race.is_trials_turn(self) {
      if not @take_turn(edit race) { return none }
      continue
    }

    next = trial.next_candidate() else break

    // The search may never have to take the step that's too large.
    trial.advance(next) catch _ { return none }
    race.score(@goal, trial.kept[trial.kept.size - 1])
  }

  routes = trial.answer()
  if routes.all(route => @goal.criteria.allows(route.edges_taken)) { routes } else { none }
}

// Advances the search, and measures its surplus. Returns false if it has no label left.
fn Search.take_turn(edit self, edit race: Race) -> Bool {
  proved require @is_up_to_date() and @order.counts_edges
  claim @is_same_search(old self)
  claim if fails problem { @is_overflow(problem) }
  claim if succeeds { @is_up_to_date() and Search.advance never failed }

  next = @next_candidate() else return false
  race.surplus += surplus_of(@fronts[next.node], next.row)
  @advance(next)
  true
}

// Judges a label that the trial has kept by the search's `goal`, which has the edge limit.
fn Race.score(edit self, goal: Goal, label: Label) {
  if goal.is_met_by(label) { @longest = max(@longest else 0, label.edge_count) }
  if goal.obstacle_to(label) is :too_long {
    is_promising = @longest is some(count) and goal.criteria.allows(count)
    @earned += if is_promising { 1 } else { turns_in_doubt }
    @has_met_limit = true
  }
}

// Estimates how much of the work of keeping a label is only due to its edges, which are the last of
// its row. They make a row of two into one of three, and a Front has to scan those. Scanning a few
// hundred takes as long as keeping one more label.
fn surplus_of(front: Front, row: [Int]) -> Size {
  proved require front.has_width(row.size) and row.size > 0

  scanning = front.scan_length() / 256
  if row.size == 3 and scanning > 0 { return scanning }
  if front.has_rival_but_for_last(row) { 1 } else { 0 }
}
