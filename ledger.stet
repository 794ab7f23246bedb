part of routes

// `totals` has the amount of each resource at the route's end. The routes of one search share the
// steps that they have in common, since n routes around a loop would otherwise take n² steps.
pub type Route {
  pub readonly totals: List<Int>,
  visits: Frozen<List<Visit>>,
  last: Size,
  edges_taken: Size,
}
  claim @last < @visits.size and links_go_back(@visits)
  claim @edges_taken == ledger_to(@last, @visits).size - 1

// One visit to a node, with an entry for each resource. A route's first step is at its starting
// node, so it has no edge, and its changes are 0.
pub data Step { edge: Size?, node: Size, entries: List<Entry> }

type Visit { step: Step, previous: Size? }

// Labels that all lead back to one start, which is what it takes to write their ledgers.
type Tree { network: read Network, from: Size, start: [Int], kept: [Label] }
  claim @network.are_true(@kept, @from, @start)

// Returns the route's steps, from its start to its end.
pub fn Route.ledger(self) -> List<Step> {
  claim result == ledger_to(@last, @visits)

  var steps = List<Step>(), at = @last
  loop {
    invariant at < @visits.size
      and ledger_to(at, @visits) + steps.reversed() == ledger_to(@last, @visits)

    steps.push(@visits[at].step)
    at = @visits[at].previous else break
  }

  steps.reverse()
  steps
}

pub fn Route.nodes(self) -> List<Size> {
  claim result == ledger_to(@last, @visits).map(step => step.node)

  @ledger().map(step => step.node)
}

pub fn Route.edges(self) -> List<Size> {
  claim result == ledger_to(@last, @visits).filter_map(step => step.edge)

  @ledger().filter_map(step => step.edge)
}

// Returns a route for each of these kept labels.
fn Tree.routes(self, ends: [Size]) -> List<Route> {
  proved require every id in ends { id < @kept.size }
  claim succeeds and Network.enter never failed
  claim if succeeds {
    result.size == ends.size and every i, id in ends {
      @network.is_route(result[i], @from, @kept[id].node, @start)
        and result[i].totals == @kept[id].amounts
        and result[i].edge_count() == @kept[id].edge_count
    }
  }

  is_used = @labels_leading_to(ends)
  var visits = List<Visit>(), visit_of = List<Size?>.filled(@kept.size, none)
  for id, label in @kept {
    invariant @network.are_visits(visits, @from, @start) and @has_visits(visits, visit_of)
    invariant @has_links(visits, visit_of) and every i in id..@kept.size { visit_of[i] is none }

    if not is_used[id] { continue }
    var visit = Visit { step: @last_step(label), previous: none }
    if label.via is some(via) {
      visit.previous = visit_of[via.parent] else panic("a parent is kept before its children")
    }

    visit_of[id] = visits.size
    visits.push(visit)
  }

  shared_visits = Frozen.of(visits)
  var routes = List<Route>()
  for at, id in ends {
    invariant routes.size == at and every i in 0..at {
      @network.is_route(routes[i], @from, @kept[ends[i]].node, @start)
        and routes[i].totals == @kept[ends[i]].amounts
        and routes[i].edge_count() == @kept[ends[i]].edge_count
    }

    last = visit_of[id] else panic("every end is used")
    proof visits_make_ledgers(@network, shared_visits, @from, @start, last)
    proof ledger_counts_edges(self, shared_visits, visit_of, id)
    routes.push(Route {
      totals: @kept[id].amounts,
      visits: shared_visits,
      last,
      edges_taken: @kept[id].edge_count,
    })
  }

  routes
}

// Says of each kept label whether it's on the way to one of `ends`, or is one of them.
fn Tree.labels_leading_to(self, ends: [Size]) -> List<Bool> {
  var is_used = List.filled(@kept.size, false)
  for id in ends { is_used[id] = true }
  for id, label in reverse @kept {
    if is_used[id] and label.via is some(via) { is_used[via.parent] = true }
  }

  is_used
}

// Takes a label's last step again. Few labels end up in a route, so they don't store their entries.
fn Tree.last_step(self, label: Label) -> Step {
  proved require @network.is_true(label, @kept, @from, @start)
  claim succeeds
  claim if succeeds {
    result.node == label.node and result.amounts() == label.amounts
  }

  claim if succeeds and label.via is some(via) {
    result.edge == via.edge
      and @network.are_entries(
        result.entries,
        label.node,
        @kept[via.parent].amounts,
        @network.edges[via.edge].changes,
      )
  }

  claim if succeeds and label.via is none { @network.is_first_step(result, @from, @start) }

  entries = if label.via is some(via) {
    @network.enter(label.node, @kept[via.parent].amounts, @network.edges[via.edge].changes)
  } else {
    @network.enter(label.node, @start, @network.no_changes())
  }

  Step {
    edge: label.via?.edge,
    node: label.node,
    entries: entries else panic("a label is only made for a step within the limits"),
  }
}

fn Network.check_start(self, from: Int, start: [Int]) fails Problem {
  claim succeeds == @is_request(from, from, start)

  @check_node(from)
  @check_count(start)
  for at, resource in @resources {
    if resource.is_past_cap(start[at]) { fail :start_past_cap(resource.name) }
  }
}

// Takes one step in every resource. Returns none if that breaks a limit or a window.
fn Network.enter(self, node: Size, before: [Int], changes: [Int]) -> List<Entry>? fails Problem {
  require node < @nodes.size, before.size == @resources.size, changes.size == @resources.size
  claim fails == (@can_enter(node, before, changes) and not @fits(node, before, changes))
  claim if fails problem {
    problem is :too_large(name) and @overflows(name, node, before, changes)
  }

  claim if succeeds { (result is not none) == @can_enter(node, before, changes) }
  claim if succeeds and result is some(found) {
    @are_entries(found, node, before, changes)
      and found.map(entry => entry.after) == @after_entering(node, before, changes)
  }

  var entries = List<Entry>(), too_large: Size? = none
  entries.reserve(@resources.size)
  for at, resource in @resources {
    invariant if too_large is some(r) {
      r < at and @resources[r].overflows(before[r], changes[r], @stop(node, r))
    } else {
      every r in 0..at {
        not @resources[r].overflows(before[r], changes[r], @stop(node, r))
      }
    }

    invariant if too_large is none {
      entries.size == at and every r in 0..at {
        @resources[r].records(entries[r], before[r], changes[r], @stop(node, r))
          and entries[r].adds_up()
          and @resources[r].is_safe(entries[r], @stop(node, r))
      }
    }

    match resource.step(before[at], changes[at], @stop(node, at)) {
      :allowed(entry) => entries.push(entry)
      :breaks_limit => return none
      // This doesn't matter if a later resource rules the step out.
      :too_large => too_large = too_large else at
    }
  }

  if too_large is some(at) { fail :too_large(@resources[at].name) }
  entries
}

fn Network.no_changes(self) -> List<Int> {
  claim result == @zeros()

  List.filled(@resources.size, 0)
}

fn amounts_after(entries: [Entry]) -> List<Int> { entries.map(entry => entry.after) }
