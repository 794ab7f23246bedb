part of routes

// `steps` is the ledger, and `totals` has the amount of each resource at its end.
pub data Route { steps: List<Step>, totals: List<Int> }

// One visit to a node, with an entry for each resource. A route's first step is at its starting
// node, so it has no edge, and its changes are 0.
pub data Step { edge: Size?, node: Size, entries: List<Entry> }

pub fn Route.nodes(self) -> List<Size> { @steps.map(step => step.node) }

pub fn Route.edges(self) -> List<Size> { @steps.filter_map(step => step.edge) }

// Returns the route that takes these edges, or none if it would break a limit or a window.
pub fn Network.follow(self, from: Int, start: [Int], path: [Size]) -> Route? fails Problem {
  @check_start(from, start)
  var end = from
  for id in path {
    if id >= @edges.size or @edges[id].from != end { fail :not_a_path }
    end = @edges[id].to
  }

  first = try @enter(from, start, @no_changes())
  var totals = amounts_after(first)
  var steps: List<Step> = [Step { edge: none, node: from, entries: first }]
  for id in path {
    edge = @edges[id]
    entries = try @enter(edge.to, totals, edge.changes)
    totals = amounts_after(entries)
    steps.push(Step { edge: id, node: edge.to, entries })
  }

  Route { steps, totals }
}

fn Network.check_start(self, from: Int, start: [Int]) fails Problem {
  @check_node(from)
  @check_count(start)
  for at, resource in @resources {
    if resource.is_past_cap(start[at]) { fail :start_past_cap(resource.name) }
  }
}

// Takes one step in every resource. Returns none if that breaks a limit or a window.
fn Network.enter(self, node: Size, before: [Int], changes: [Int]) -> List<Entry>? fails Problem {
  var entries = List<Entry>(), too_large: Size? = none
  for at, resource in @resources {
    match resource.step(before[at], changes[at], @stop(node, at)) {
      :allowed(entry) => entries.push(entry)
      :breaks_limit => return none
      // This doesn't matter if a later resource rules the step out.
      :too_large => too_large = too_large else at
    }
  }

  if too_large is some(at) { fail :too_large(@resources[at].name) }
  entries
}

fn Network.no_changes(self) -> List<Int> { List.filled(@resources.size, 0) }

fn amounts_after(entries: [Entry]) -> List<Int> { entries.map(entry => entry.after) }
