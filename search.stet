// How a search runs. Its step is `advance`, and routes.stet has the call that starts one.
part of routes

// A partial route. It's a kept label and one more edge, unless it's the one at the start. Its last
// `free_steps` steps only changed resources that can improve.
type Label { node: Size, amounts: List<Int>, via: Via?, edge_count: Size, free_steps: Size }

type Via { parent: Size, edge: Size }

// A label waits in the queue, and on its turn it's either dropped as beaten, or kept and extended.
type Search {
  network: read Network,
  from: Size,
  start: [Int],
  goal: read Goal,
  order: Order,
  queue: Queue = Queue {},
  kept: List<Label> = [],
  // For each node, an index of the labels in `kept` that are there.
  fronts: List<Front>,
  finds: Finds = Finds {},
  work: Work,
  // This only sets out if there's a work limit.
  scout: Scout,
  // The fewest edges to the goal from any label whose exits came up.
  nearest: Size,
}
  claim @network.are_true(@kept, @from, @start)
  claim every label in @queue.labels() { @network.is_true(label, @kept, @from, @start) }
  claim @fronts.size == @network.nodes.size
  claim every front in @fronts { front.has_width(@order.row_width(@network)) }
  // No label is kept if an earlier one stands for it. loops.stet says why that makes a search end.
  claim every j in 0..@kept.size {
    every i in 0..j {
      not @order.stands_for(@network, @kept[i], @kept[j].position())
    }
  }
  // That's because labels come up in order, and so the fronts find every rival.
  claim @order.suits(@network) and @order.is_followed(@kept, @queue.labels())
  claim @queue.follows(@network, @order)
  claim @network.are_fronts_of(@fronts, @kept, @order)
  claim @goal.suits(@network)
  claim @finds.point_into(@network, @goal, @order, @kept)
  claim @finds.leaders.front.has_width(@goal.criteria.counted.size)
  claim @order.has_stand_ins(@network, @finds.leaders.labels, @kept, @queue.labels())
  claim @order.counts_edges == (@goal.criteria.edge_limit is not none)
  claim @order.suits_counted(@goal.criteria.counted)
  claim @goal.allows_each(@kept, 0) and @goal.allows_each(@queue.labels(), 0)
  claim @scout.serves(@network, @from, @start, @goal)

// How many edges a search and its scout have tried. It `is_cut_short` if the limit left one
// untried.
type Work { limit: Size?, done: Size = 0, is_cut_short: Bool = false }
  claim if @limit is some(limit) { @done <= limit }
  claim if @is_cut_short { @done == @limit }

// The label that's first in the queue and isn't beaten, by its node and its row in the Front there.
type Candidate { node: Size, row: List<Int> }

// Returns a search whose start is queued, unless that breaks a limit.
fn Search.new(
  network: Network,
  from: Size,
  start: [Int],
  goal: Goal,
  take order: Order,
  work_limit: Size?,
) -> Search {
  proved require from < network.nodes.size and start.size == network.resources.size
  proved require goal.suits(network)
    and order.suits(network)
    and order.suits_counted(goal.criteria.counted)
  proved require order.counts_edges == (goal.criteria.edge_limit is not none)
  claim if fails problem {
    problem is :too_large(name) and network.overflows(name, from, start, network.zeros())
  }

  claim if succeeds { Network.enter never failed }
  claim if succeeds {
    identical(result.network, network)
      and result.from == from
      and result.start == start
      and identical(result.goal, goal)
      and result.is_up_to_date()
      and result.kept.is_empty()
      and result.work == Work { limit: work_limit }
  }

  fronts = List.filled(network.nodes.size, Front.new())
  scout = Scout { network, from, start, goal }
  (work, nearest) = (Work { limit: work_limit }, network.nodes.size)
  var search = Search { network, from, start, goal, order, fronts, work, scout, nearest }
  entries = network.enter(from, start, network.no_changes()) else return search
  amounts = amounts_after(entries)
  first = Label { node: from, amounts, via: none, edge_count: 0, free_steps: 0 }
  if work_limit is not none { search.scout.offer(first) }
  search.offer(first)
  search
}

// Empties the queue. It does so even once the work is spent, since routes may be waiting there.
fn Search.run(edit self) {
  proved require @is_up_to_date()
  claim @is_same_search(old self) and @has_counted_tries(old self)
  claim if fails problem { @is_overflow(problem) }
  claim if succeeds { Network.enter never failed and Search.advance never failed }
  claim if succeeds { @is_finished() and @covers_all_tries() }

  while @next_candidate() is some(next) {
    invariant @is_same_search(old self) and @has_counted_tries(old self)
    invariant @is_up_to_date() and @covers_all_tries()
    invariant Network.enter never failed and Search.advance never failed

    @advance(next)
  }
}

// Drops labels from the head of the queue until one isn't beaten. Returns none if that empties it.
fn Search.next_candidate(edit self) -> Candidate? {
  claim identical(self, Search { ..old self, queue: @queue }) and @covers_all_of(old self)
  claim if result is some(next) { @is_next(next) } else { @queue.labels().is_empty() }
  claim if (old self).is_up_to_date() { @is_up_to_date() } by {
    extended_stays_extended(old self, self, @kept.size)
  }

  loop {
    invariant identical(self, Search { ..old self, queue: @queue }) and @covers_all_of(old self)

    label = try @queue.first()
    row = @order.row(@network, label)
    if not @is_beaten(label, row) { return Candidate { node: label.node, row } }
    _ = @queue.pop(@network, @order)
  }
}

// The search's step. It keeps the next label, and tries each exit from it unless it's set aside.
fn Search.advance(edit self, next: Candidate) {
  proved require @is_up_to_date() and @is_next(next)
  claim @is_same_search(old self) and @has_counted_tries(old self)
  claim if fails problem { @is_overflow(problem) }
  claim if succeeds { Network.enter never failed }
  claim if succeeds {
    @is_up_to_date() and @covers_all_of(old self) and @covers_all_tries()
  }

  parent = @keep(next)
  if not @sets_aside(@kept[parent]) { @try_exits(parent) }
  proof extended_stays_extended(old self, self, parent)
}

// Tries each edge from the label that was kept last, taking turns with the scout until either has
// found a route.
inline fn Search.try_exits(edit self, parent: Size) {
  proved require parent == @kept.size - 1
  proved require is_short_enough(@kept[parent].edge_count + 1, @goal.criteria.edge_limit)
  claim @is_same_search(old self) and @has_counted_tries(old self) and identical(@kept, old @kept)
  claim if fails problem { @is_overflow(problem) }
  claim if succeeds { Network.enter never failed }
  claim if succeeds { @covers_all_of(old self) and @covers_all_tries() }
  claim if succeeds { @work.is_cut_short or @is_done_with(@kept[parent]) }

  // The scout misses its turns while the search is getting nearer to the goal by itself.
  node = @kept[parent].node
  is_stalled = @goal.distance_from(node) >= @nearest
  if not is_stalled { @nearest = @goal.distance_from(node) }

  exits = @network.nodes[node].exits
  for at, id in exits {
    invariant @is_same_search(old self) and @has_counted_tries(old self)
    invariant identical(@kept, old @kept) and @covers_all_of(old self)
    invariant @covers_all_tries() and Network.enter never failed
    invariant every i in 0..at { @covers(@network.extended(@kept[parent], exits[i])) }

    if is_stalled and not @finds.has_any { @let_scout_try() }
    if @is_newly_outdone(@kept[parent]) { return }
    if @work.done == @work.limit {
      @work.is_cut_short = true
      return
    }

    @work.done += 1
    @extend(parent, id)
  }
}

fn Search.let_scout_try(edit self) {
  claim identical(self, Search { ..old self, scout: @scout, work: @work })
  claim @is_same_search(old self) and @has_counted_tries(old self)
  claim if fails problem { @is_overflow(problem) }
  claim if succeeds { Network.enter never failed }
  claim if succeeds { @covers_all_of(old self) and @covers_all_tries() }

  if @work.done != @work.limit and @scout.next_try() is some(via) {
    @work.done += 1
    @scout.extend(via)
  }
}

// Tries one edge from the label that was kept last. This is the unit of work.
fn Search.extend(edit self, parent: Size, id: Size) {
  proved require parent == @kept.size - 1
    and id < @network.edges.size
    and @network.edges[id].from == @kept[parent].node
  proved require is_short_enough(@kept[parent].edge_count + 1, @goal.criteria.edge_limit)
  claim @is_same_search(old self) and identical(@kept, old @kept) and @covers_all_of(old self)
  claim if fails problem { @is_overflow(problem) }
  claim if succeeds { Network.enter never failed }
  claim if succeeds { @covers(@network.extended(@kept[parent], id)) }

  proof kept_is_reached(@network, @kept, @from, @start, parent)
  edge = @network.edges[id]
  entries = @network.enter(edge.to, @kept[parent].amounts, edge.changes) else return
  amounts = amounts_after(entries)
  edge_count = @kept[parent].edge_count + 1
  is_free = @order.first_difference(@kept[parent].amounts, amounts) is none
  free_steps = if is_free { @kept[parent].free_steps + 1 } else { 0 }

  // The parent was kept last, so this label can't belong before any that's kept.
  proof estimate_never_falls(@network, @order, @kept[parent], id)
  via = Via { parent, edge: id }
  @offer(Label { node: edge.to, amounts, via, edge_count, free_steps })
}

// Queues a label, unless it's already beaten.
fn Search.offer(edit self, take label: Label) {
  proved require @network.is_true(label, @kept, @from, @start)
  proved require @order.may_follow(@kept, label)
  proved require is_short_enough(label.edge_count, @goal.criteria.edge_limit)
  claim @is_same_search(old self) and identical(@kept, old @kept) and @covers_all_of(old self)
  claim @covers((old label).position())

  is_beaten = @is_beaten(label, @order.row(@network, label))
  @finds.note_made(@goal, label)
  if not is_beaten { @queue.push(@network, @order, label) }
}

// Moves the next label from the queue to `kept`, and returns its position there.
inline fn Search.keep(edit self, next: Candidate) -> Size {
  proved require @is_next(next)
  claim @is_same_search(old self) and @covers_all_of(old self)
  claim result == old @kept.size
    and @kept.size == result + 1
    and identical(@kept[..result], old @kept)
  claim @kept[result].node == next.node

  label = @queue.pop(@network, @order)
  spec earlier = @fronts
  @fronts[label.node].add(@kept.size, next.row)
  proof fronts_keep_up(@network, earlier, @fronts, @kept, label, @order)
  @finds.note_kept(@network, @goal, @order, @kept, label)
  @kept.push(label)
  @kept.size - 1
}

// Whether a kept label at the same node is at least as good in every resource, and in edges if they
// count. This is the only test by which a partial route is dropped.
inline fn Search.is_beaten(self, label: Label, row: [Int]) -> Bool {
  proved require row == @order.row_of(@network, label) and @order.may_follow(@kept, label)
  proved require label.node < @fronts.size and label.amounts.size == @network.resources.size
  claim result == @order.has_stand_in(@network, @kept, label.position())
  claim result == @fronts[label.node].has_rival(row)

  // Rows leave out the lead, in which a label that was kept earlier is always at least as good.
  proof rows_decide(@network, @order, @kept, label)
  @fronts[label.node].find_rival(row) is not none
}
