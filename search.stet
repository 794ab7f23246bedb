part of routes

// Either way the routes keep to every limit, and none of them beats another. If the work limit cut
// the search short, they're the best that it had found, and it may have missed better ones.
pub type Outcome = complete(List<Route>) | incomplete(List<Route>)

// A partial route. It's a kept label and one more edge, unless it's the one at the start. Its last
// `free_steps` steps only changed resources that can improve.
type Label { node: Size, amounts: List<Int>, via: Via?, edge_count: Size, free_steps: Size }

type Via { parent: Size, edge: Size }

// A label waits in the queue, and on its turn it's either dropped as beaten, or kept and extended.
type Search {
  network: read Network,
  from: Size,
  start: [Int],
  goal: read Goal,
  order: Order,
  queue: Queue = Queue {},
  kept: List<Label> = [],
  // For each node, an index of the labels in `kept` that are there.
  fronts: List<Front>,
  finds: Finds = Finds {},
  work: Work,
  // This only sets out if there's a work limit.
  scout: Scout,
  // The fewest edges to the goal from any label whose exits came up.
  nearest: Size,
}
  claim @network.are_true(@kept, @from, @start)
  claim every label in @queue.labels() { @network.is_true(label, @kept, @from, @start) }
  claim every front in @fronts { front.has_width(@order.row_width(@network)) }
  // No label is kept if an earlier one stands for it. loops.stet says why that makes a search end.
  claim every j in 0..@kept.size {
    every i in 0..j {
      not @order.stands_for(@network, @kept[i], @kept[j].position())
    }
  }
  // That's because labels come up in order, and so the fronts find every rival.
  claim @order.suits(@network) and @order.is_followed(@kept, @queue.labels())
  claim @queue.follows(@network, @order)
  claim @network.are_fronts_of(@fronts, @kept, @order)
  claim @goal.suits(@network)
  claim @finds.point_into(@network, @goal, @order, @kept)
  claim @finds.leaders.front.has_width(@goal.criteria.counted.size)
  claim @order.has_stand_ins(@network, @finds.leaders.labels, @kept, @queue.labels())
  claim @order.counts_edges == (@goal.criteria.edge_limit is not none)
  claim @order.suits_counted(@goal.criteria.counted)
  claim @goal.allows_each(@kept, 0) and @goal.allows_each(@queue.labels(), 0)
  claim @scout.serves(@network, @from, @start, @goal)

// How many edges a search and its scout have tried. It `is_cut_short` if the limit left one
// untried.
type Work { limit: Size?, done: Size = 0, is_cut_short: Bool = false }
  claim if @limit is some(limit) { @done <= limit }
  claim if @is_cut_short { @done == @limit }

// The label that's first in the queue and isn't beaten, by its node and its row in the Front there.
type Candidate { node: Size, row: List<Int> }

// Returns the routes that no other beats, given the starting amount of each resource. They're in
// order of their totals, best first, and just one stands for all that have the same totals.
// `choices` can say which totals count for that, how coarsely, the worst that will do, and how many
// edges a route may have.
//
// `work_limit` is the most times that the search may try an edge from a partial route. It's
// needed if a loop could improve a resource forever, unless there's an edge limit.
pub fn Network.search(
  self,
  from: Int,
  to: Int,
  start: [Int],
  work_limit: Size? = none,
  choices: Choices = Choices {},
) -> Outcome fails Problem {
  // Then a trial may run too, whose tries are thrown away unless its routes are the answer.
  spec may_race = work_limit is none and choices.edge_limit is not none

  // Every route keeps to the limits, and has a true ledger.
  claim if succeeds and result is :complete(found) | :incomplete(found) {
    @has_node(from) and @has_node(to) and every route in found { @is_route(route, from, to, start) }
  }

  // No route has more edges than the caller allowed.
  claim if succeeds and result is :complete(found) | :incomplete(found) {
    every route in found { is_short_enough(route.edge_count(), choices.edge_limit) }
  }

  // Every route meets the finish. None beats or ties another, and they come best first.
  claim if succeeds
      and result is :complete(found) | :incomplete(found)
      and @criteria(choices) returns asked {
    @is_shortlist(asked.counted, found) and every route in found { asked.is_met(route.totals) }
  }

  // A complete search has a route that's as welcome as any path within the limits and the finish.
  claim if succeeds and result is :complete(found) and @criteria(choices) returns asked {
    every path: List<Size> {
      if is_short_enough(path.size, choices.edge_limit) {
        @answers_for(asked, found, to, @end_of(from, start, path))
      }
    }
  }

  // Even a shortened search has a route that's as welcome as each way to the goal that it tried,
  // and as staying put if it starts there.
  claim if succeeds
      and not may_race
      and result is :complete(found) | :incomplete(found)
      and @criteria(choices) returns asked {
    @answers_for(asked, found, to, @end_of(from, start, []))
      and every Search.extend(earlier, parent, id) returned _ {
        @answers_for(asked, found, to, earlier.tried(parent, id))
      }
      and every Scout.extend(earlier, via) returned _ {
        @answers_for(asked, found, to, earlier.tried(via))
      }
  }

  // The work limit is never passed, and a search is only cut short once it has been reached.
  claim if work_limit is some(limit) { tries() <= limit }
  claim if succeeds and result is :incomplete(_) { work_limit is some(limit) and tries() == limit }

  // It refuses a bad request, a step that's too large, and a gaining loop that no limit ends.
  claim if succeeds { @is_request(from, to, start) and @knows(choices) }
  claim if succeeds and not may_race { Network.enter never failed }

  // With a trial too, the only step that can be too large and not fail it is the trial's. Each of
  // these functions fails if a step that it takes does, and no other takes one.
  claim never uses Network.enter except [Search.new, Search.extend, Scout.extend, Tree.last_step]
  claim if succeeds {
    Search.new never failed
      and Scout.extend never failed
      and Tree.last_step never failed
      and every Search.extend(search, _, _) failed _ { may_race and search.has_no_edge_limit() }
  }

  claim if succeeds and work_limit is none and choices.edge_limit is none {
    every r in 0..@resources.size { not @may_gain_forever(from, r) }
  }

  // It fails for nothing else, and what its Problem says is true.
  claim if fails problem {
    match problem {
      :too_large(name) =>
        @is_request(from, to, start) and @can_overflow(name, from, start, choices.edge_limit)
      :needs_work_limit(name) => @is_request(from, to, start)
        and work_limit is none
        and choices.edge_limit is none
        and any r, resource in @resources { resource.name == name and @may_gain_forever(from, r) }
      else => @is_bad_node(problem, from)
        or @is_bad_node(problem, to)
        or @is_bad_count(problem, start)
        or @is_bad_start(problem, start)
        or @is_bad_choice(problem, choices)
    }
  }

  @check_start(from, start)
  @check_node(to)
  criteria = @criteria(choices)
  if work_limit is none and choices.edge_limit is none { @check_gains_are_bounded(from) }

  goal = Goal.new(self, to, criteria)
  var search = Search.new(self, from, start, goal, Order.new(self, goal), work_limit)
  if work_limit is none and choices.edge_limit is not none and search.race_trial() is some(found) {
    return :complete(found)
  }

  search.run()
  if search.work.is_cut_short { :incomplete(search.answer()) } else { :complete(search.answer()) }
}

// Returns a search whose start is queued, unless that breaks a limit.
fn Search.new(
  network: Network,
  from: Size,
  start: [Int],
  goal: Goal,
  take order: Order,
  work_limit: Size?,
) -> Search {
  proved require from < network.nodes.size and start.size == network.resources.size
  proved require goal.suits(network)
    and order.suits(network)
    and order.suits_counted(goal.criteria.counted)
  proved require order.counts_edges == (goal.criteria.edge_limit is not none)
  claim if fails problem {
    problem is :too_large(name) and network.overflows(name, from, start, network.zeros())
  }

  claim if succeeds { Network.enter never failed }
  claim if succeeds {
    identical(result.network, network)
      and result.from == from
      and result.start == start
      and identical(result.goal, goal)
      and result.is_up_to_date()
      and result.work == Work { limit: work_limit }
  }

  fronts = List.filled(network.nodes.size, Front.new())
  scout = Scout { network, from, start, goal }
  (work, nearest) = (Work { limit: work_limit }, network.nodes.size)
  var search = Search { network, from, start, goal, order, fronts, work, scout, nearest }
  entries = network.enter(from, start, network.no_changes()) else return search
  amounts = amounts_after(entries)
  first = Label { node: from, amounts, via: none, edge_count: 0, free_steps: 0 }
  if work_limit is not none { search.scout.offer(first) }
  search.offer(first)
  search
}

// Empties the queue. It does so even once the work is spent, since routes may be waiting there.
fn Search.run(edit self) {
  proved require @is_up_to_date()
  claim @is_same_search(old self) and @has_counted_tries(old self)
  claim if fails problem { @is_overflow(problem) }
  claim if succeeds { not has_failed_step() }
  claim if succeeds { @is_finished() and @covers_all_tries() }

  while @next_candidate() is some(next) {
    invariant @is_same_search(old self) and @has_counted_tries(old self)
    invariant @is_up_to_date() and @covers_all_tries() and not has_failed_step()

    @advance(next)
  }
}

// Drops labels from the head of the queue until one isn't beaten. Returns none if that empties it.
fn Search.next_candidate(edit self) -> Candidate? {
  claim identical(self, Search { ..old self, queue: @queue }) and @covers_all_of(old self)
  claim if result is some(next) { @is_next(next) } else { @queue.labels().is_empty() }

  loop {
    invariant identical(self, Search { ..old self, queue: @queue }) and @covers_all_of(old self)

    label = try @queue.first()
    row = @order.row(@network, label)
    if not @is_beaten(label, row) { return Candidate { node: label.node, row } }
    _ = @queue.pop(@network, @order)
  }
}

// The search's step. It keeps the next label, and tries each exit from it unless it's set aside.
fn Search.advance(edit self, next: Candidate) {
  proved require @is_up_to_date() and @is_next(next)
  claim @is_same_search(old self) and @has_counted_tries(old self)
  claim if fails problem { @is_overflow(problem) }
  claim if succeeds { not has_failed_step() }
  claim if succeeds {
    @is_up_to_date() and @covers_all_of(old self) and @covers_all_tries()
  }

  parent = @keep(next)
  if @sets_aside(@kept[parent]) { return }

  // The scout misses its turns while the search is getting nearer to the goal by itself.
  edges_left = @goal.distance_from(next.node)
  is_stalled = edges_left >= @nearest
  @nearest = min(@nearest, edges_left)

  exits = @network.nodes[next.node].exits
  spec kept = @kept
  for at, id in exits {
    invariant @is_same_search(old self) and @has_counted_tries(old self) and identical(@kept, kept)
    invariant @covers_all_of(old self) and @covers_all_tries() and not has_failed_step()
    invariant @has_extended(parent)
    invariant every i in 0..at { @covers(@network.extended(@kept[parent], exits[i])) }

    if is_stalled and not @finds.has_any { @let_scout_try() }
    if @is_newly_outdone(@kept[parent]) { return }
    if @work.done == @work.limit {
      @work.is_cut_short = true
      return
    }

    @work.done += 1
    @extend(parent, id)
  }
}

fn Search.let_scout_try(edit self) {
  claim identical(self, Search { ..old self, scout: @scout, work: @work })
  claim @is_same_search(old self) and @has_counted_tries(old self)
  claim if fails problem { @is_overflow(problem) }
  claim if succeeds { not has_failed_step() }
  claim if succeeds { @covers_all_of(old self) and @covers_all_tries() }

  if @work.done != @work.limit and @scout.next_try() is some(via) {
    @work.done += 1
    @scout.extend(via)
  }
}

// Tries one edge from the label that was kept last. This is the unit of work.
fn Search.extend(edit self, parent: Size, id: Size) {
  proved require parent == @kept.size - 1
    and id < @network.edges.size
    and @network.edges[id].from == @kept[parent].node
  proved require is_short_enough(@kept[parent].edge_count + 1, @goal.criteria.edge_limit)
  claim @is_same_search(old self) and identical(@kept, old @kept) and @covers_all_of(old self)
  claim if fails problem { @is_overflow(problem) }
  claim if succeeds { Network.enter never failed }
  claim if succeeds { @covers(@network.extended(@kept[parent], id)) }

  proof kept_is_reached(@network, @kept, @from, @start, parent)
  edge = @network.edges[id]
  entries = @network.enter(edge.to, @kept[parent].amounts, edge.changes) else return
  amounts = amounts_after(entries)
  edge_count = @kept[parent].edge_count + 1
  is_free = @order.first_difference(@kept[parent].amounts, amounts) is none
  free_steps = if is_free { @kept[parent].free_steps + 1 } else { 0 }

  // The parent was kept last, so this label can't belong before any that's kept.
  proof estimate_never_falls(@network, @order, @kept[parent], id)
  via = Via { parent, edge: id }
  @offer(Label { node: edge.to, amounts, via, edge_count, free_steps })
}

// Queues a label, unless it's already beaten.
fn Search.offer(edit self, take label: Label) {
  proved require @network.is_true(label, @kept, @from, @start)
  proved require @order.may_follow(@kept, label)
  proved require is_short_enough(label.edge_count, @goal.criteria.edge_limit)
  claim @is_same_search(old self) and identical(@kept, old @kept) and @covers_all_of(old self)
  claim @covers((old label).position())

  @finds.note_made(@goal, label)
  if @is_beaten(label, @order.row(@network, label)) { return }
  @queue.push(@network, @order, label)
}

// Moves the next label from the queue to `kept`, and returns its position there.
fn Search.keep(edit self, next: Candidate) -> Size {
  proved require @is_next(next)
  claim @is_same_search(old self) and @covers_all_of(old self)
  claim result == old @kept.size
    and @kept.size == result + 1
    and identical(@kept[..result], old @kept)
  claim @kept[result].node == next.node

  label = @queue.pop(@network, @order)
  spec earlier = @fronts
  @fronts[label.node].add(@kept.size, next.row)
  proof fronts_keep_up(@network, earlier, @fronts, @kept, label, @order)
  @finds.note_kept(@network, @goal, @order, @kept, label)
  @kept.push(label)
  @kept.size - 1
}

// Whether a kept label at the same node is at least as good in every resource, and in edges if they
// count. This is the only test by which a partial route is dropped. The Front just suggests the
// rival, since its rows may leave a resource out.
fn Search.is_beaten(self, label: Label, row: [Int]) -> Bool {
  proved require row == @order.row_of(@network, label) and @order.may_follow(@kept, label)
  proved require label.node < @fronts.size and label.amounts.size == @network.resources.size
  claim result == @order.has_stand_in(@network, @kept, label.position())
  claim result == @fronts[label.node].has_rival(row)

  proof rows_decide(@network, @order, @kept, label)
  rival = @kept[@fronts[label.node].find_rival(row) else return false]
  rival.node == label.node
    and @network.is_as_good(rival.amounts, label.amounts)
    and (not @order.counts_edges or rival.edge_count <= label.edge_count)
}

fn Network.is_as_good(self, a: [Int], b: [Int]) -> Bool {
  claim result == @is_no_worse(a, b)

  for at, resource in @resources {
    if resource.better.beats(b[at], a[at]) { return false }
  }

  true
}
