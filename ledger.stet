part of routes

// `steps` is the ledger, and `totals` has the amount of each resource at its end.
pub data Route { steps: List<Step>, totals: List<Int> }

// One visit to a node, with an entry for each resource. A route's first step is at its starting
// node, so it has no edge, and its changes are 0.
pub data Step { edge: Size?, node: Size, entries: List<Entry> }

pub fn Route.nodes(self) -> List<Size> { @steps.map(step => step.node) }

pub fn Route.edges(self) -> List<Size> { @steps.filter_map(step => step.edge) }

// Returns the route that takes these edges, or none if it would break a limit or a window.
pub fn Network.follow(self, from: Int, start: [Int], path: [Size]) -> Route? fails Problem {
  claim if succeeds {
    @has_node(from) and (result is none) == (@end_of(from, start, path) is none)
  }

  claim if succeeds and result is some(route) {
    @end_of(from, start, path) is some(end)
      and @is_route(route, from, end.node, start)
      and route.totals == end.amounts
  }

  @check_start(from, start)
  var end = from
  for at, id in path {
    invariant end == if at == 0 { from } else { @edges[path[at - 1]].to }
    invariant every i in 0..at {
      path[i] < @edges.size
        and @edges[path[i]].from == if i == 0 { from } else { @edges[path[i - 1]].to }
    }

    if id >= @edges.size or @edges[id].from != end { fail :not_a_path }
    end = @edges[id].to
  }

  proof ends_early(self, from, start, path, 0)
  first = try @enter(from, start, @no_changes())
  var totals = amounts_after(first)
  var steps: List<Step> = [Step { edge: none, node: from, entries: first }]
  for at, id in path {
    invariant @is_ledger(steps, from, start)
      and steps.size == at + 1
      and totals == steps[at].amounts()
    invariant steps[at].node == if at == 0 { from } else { @edges[path[at - 1]].to }
    invariant @end_of(from, start, path[..at]) is some(reached)
      and reached.node == steps[at].node
      and reached.amounts == totals

    proof ends_early(self, from, start, path, at + 1)
    edge = @edges[id]
    entries = try @enter(edge.to, totals, edge.changes)
    totals = amounts_after(entries)
    steps.push(Step { edge: id, node: edge.to, entries })
  }

  Route { steps, totals }
}

fn Network.check_start(self, from: Int, start: [Int]) fails Problem {
  @check_node(from)
  @check_count(start)
  for at, resource in @resources {
    if resource.is_past_cap(start[at]) { fail :start_past_cap(resource.name) }
  }
}

// Takes one step in every resource. Returns none if that breaks a limit or a window.
fn Network.enter(self, node: Size, before: [Int], changes: [Int]) -> List<Entry>? fails Problem {
  require node < @nodes.size, before.size == @resources.size, changes.size == @resources.size
  claim if succeeds { (result is not none) == @can_enter(node, before, changes) }
  claim if succeeds and result is some(found) {
    @are_entries(found, node, before, changes)
      and found.map(entry => entry.after) == @after_entering(node, before, changes)
  }

  var entries = List<Entry>(), too_large: Size? = none
  for at, resource in @resources {
    invariant if too_large is none {
      entries.size == at and every r in 0..at {
        @resources[r].records(entries[r], before[r], changes[r], @stop(node, r))
          and entries[r].adds_up()
          and @resources[r].is_safe(entries[r], @stop(node, r))
      }
    }

    match resource.step(before[at], changes[at], @stop(node, at)) {
      :allowed(entry) => entries.push(entry)
      :breaks_limit => return none
      // This doesn't matter if a later resource rules the step out.
      :too_large => too_large = too_large else at
    }
  }

  if too_large is some(at) { fail :too_large(@resources[at].name) }
  entries
}

fn Network.no_changes(self) -> List<Int> {
  claim result == @zeros()

  List.filled(@resources.size, 0)
}

fn amounts_after(entries: [Entry]) -> List<Int> { entries.map(entry => entry.after) }

// Once a path has broken a limit, no more edges can mend it.
proof fn ends_early(network: Network, from: Size, start: [Int], path: [Size], count: Int) {
  require 0 <= count <= path.size
  claim if network.end_of(from, start, path[..count]) is none {
    network.end_of(from, start, path) is none
  }

  if count < path.size {
    ends_early(network, from, start, path[..path.size - 1], count)
  }
}
