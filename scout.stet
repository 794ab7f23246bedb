// Looks for any one route, so that a search that's cut short has something to show.
//
// A search goes best first, which can put off reaching the goal for a long time, or forever. A
// scout goes nearest first, and passes over most trade-offs. That can make it miss every route, so
// it takes turns with the search, and never decides what the search may drop as beaten.
part of routes

type Scout {
  network: read Network,
  from: Size,
  start: [Int],
  goal: read Goal,
  queue: Heap<Prospect> = Heap(),
  kept: List<Label> = [],
  // How many exits have been tried from the label that was kept last.
  exits_tried: Size = 0,
  records: Map<Size, Record> = Map(),
  found: Label? = none,
}
  claim @network.are_true(@kept, @from, @start)
  claim every waiting in @queue.items() {
    @network.is_true(waiting.label, @kept, @from, @start)
      and is_short_enough(waiting.label.edge_count + 1, @goal.criteria.edge_limit)
  }
  claim if @found is some(label) {
    @network.is_true(label, @kept, @from, @start) and label.node == @goal.node
  }
  claim @goal.allows_each(@kept, 1)
  claim if @found is some(label) { is_short_enough(label.edge_count, @goal.criteria.edge_limit) }

// A label in a scout's queue. Its `remoteness` is its count of edges to the goal, plus its node's
// count of visits. So no loop holds the scout forever.
type Prospect { remoteness: Size, label: Label }

fn is_nearer(a: Prospect, b: Prospect) -> Bool { a.remoteness < b.remoteness }

// How many labels a scout has kept at a node, and the best that any of them had of each resource.
type Record { visits: Size = 0, best: List<Int>, fewest_edges: Size }

// Counts a visit, if it's the first or it sets a record in some resource, or in edges if they're
// limited.
fn Record.admit(edit self, resources: [Resource], label: Label, edge_limit: Size?) -> Bool {
  var is_new = @visits == 0
  for at, resource in resources {
    if resource.better.beats(label.amounts[at], @best[at]) {
      @best[at] = label.amounts[at]
      is_new = true
    }
  }

  if edge_limit is not none and label.edge_count < @fewest_edges {
    @fewest_edges = label.edge_count
    is_new = true
  }

  if is_new { @visits += 1 }
  is_new
}

fn Scout.offer(edit self, take label: Label) {
  proved require @network.is_true(label, @kept, @from, @start) and @found is none
  proved require is_short_enough(label.edge_count, @goal.criteria.edge_limit)
  claim @is_same_scout(old self)
  claim @accounts_for((old label).position())

  if @goal.is_met_by(label) {
    @found = label
  } else if @goal.obstacle_to(label) is none {
    remoteness = @goal.distance_from(label.node) + (@records.get(label.node)?.visits else 0)
    @queue.push(Prospect { remoteness, label }, is_nearer)
  }
}

// Chooses the next edge to try, unless the scout has found its route or has nowhere left to go.
fn Scout.next_try(edit self) -> Via? {
  claim @is_same_scout(old self) and identical(@found, old @found)
  claim if result is some(via) { @can_try(via) }

  if @found is not none { return none }
  loop {
    invariant @is_same_scout(old self) and identical(@found, old @found)

    if @kept.last() is some(last)
        and @network.nodes[last.node].exits.get(@exits_tried) is some(edge) {
      @exits_tried += 1
      return Via { parent: @kept.size - 1, edge }
    }

    Prospect { label, .. } = try @queue.pop(is_nearer)
    edit record = @records.get_or_insert(label.node, Record {
      best: label.amounts,
      fewest_edges: label.edge_count,
    })

    if record.admit(@network.resources, label, @goal.criteria.edge_limit) {
      @kept.push(label)
      @exits_tried = 0
    }
  }
}

// Tries one edge. Like `Search.extend`, this is a unit of work.
fn Scout.extend(edit self, via: Via) {
  proved require @can_try(via)
  claim @is_same_scout(old self)
  claim if fails problem {
    problem is :too_large(name)
      and @network.can_overflow(name, @from, @start, @goal.criteria.edge_limit)
  }

  claim if succeeds { Network.enter never failed }
  claim if succeeds { @accounts_for(@tried(via)) }

  proof kept_is_reached(@network, @kept, @from, @start, via.parent)
  edge = @network.edges[via.edge]
  entries = @network.enter(edge.to, @kept[via.parent].amounts, edge.changes) else return
  amounts = amounts_after(entries)
  edge_count = @kept[via.parent].edge_count + 1
  @offer(Label { node: edge.to, amounts, via, edge_count, free_steps: 0 })
}

fn Scout.route(self) -> Route {
  proved require @found is not none
  claim succeeds and Network.enter never failed
  claim if succeeds {
    @network.is_route(result, @from, @goal.node, @start)
      and result.totals == @found?.amounts
      and is_short_enough(result.edge_count(), @goal.criteria.edge_limit)
  }

  found = @found else panic("it has a route")
  kept = @kept + [found]
  tree = Tree { network: @network, from: @from, start: @start, kept }
  tree.routes([@kept.size])[0]
}
