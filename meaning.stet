// What a path and a ledger mean. The claims on `search` are written in these terms,
// which are never compiled, and whose arithmetic is exact. resources.stet has those for one step.
part of routes

spec fn Network.is_step(self, node: Size, before: [Int], changes: [Int]) -> Bool {
  node < @nodes.size and before.size == @resources.size and changes.size == @resources.size
}

// Whether a step into a node keeps to every limit and window.
spec fn Network.can_enter(self, node: Size, before: [Int], changes: [Int]) -> Bool {
  @is_step(node, before, changes) and every r in 0..@resources.size {
    @resources[r].allows(before[r], changes[r], @stop(node, r))
  }
}

spec fn Network.after_entering(self, node: Size, before: [Int], changes: [Int]) -> [Int] {
  require @is_step(node, before, changes)
  claim result.size == @resources.size
  claim every r in 0..@resources.size {
    result[r] == @resources[r].after(before[r], changes[r], @stop(node, r))
  }

  range_list(0, @resources.size)
    .map(r => @resources[r].after(before[r], changes[r], @stop(node, r)))
}

spec fn Network.zeros(self) -> [Int] {
  claim result.size == @resources.size and every zero in result { zero == 0 }

  @resources.map(_ => 0)
}

// Where a path has got to, what it has there, and how many edges that took.
spec data Position { node: Size, amounts: List<Int>, edge_count: Int }

// Where a path of edges ends. It's none if they don't join up, or if any step breaks a limit.
spec fn Network.end_of(self, from: Size, start: [Int], path: [Size]) -> Position? {
  claim if result is some(end) { end.edge_count == path.size }

  id = path.last() else return @entered(from, start, @zeros(), 0)
  before = try @end_of(from, start, path[..path.size - 1])
  if id >= @edges.size or @edges[id].from != before.node { return none }
  @entered(@edges[id].to, before.amounts, @edges[id].changes, path.size)
}

spec fn Network.entered(
  self,
  node: Size,
  before: [Int],
  changes: [Int],
  edge_count: Int,
) -> Position? {
  if not @can_enter(node, before, changes) { return none }
  Position { node, amounts: @after_entering(node, before, changes), edge_count }
}

// Whether these are the true entries for a step, and each of them adds up and keeps to its limits.
spec fn Network.are_entries(
  self,
  entries: [Entry],
  node: Size,
  before: [Int],
  changes: [Int],
) -> Bool {
  @is_step(node, before, changes)
    and entries.size == @resources.size
    and every r in 0..@resources.size {
      @resources[r].records(entries[r], before[r], changes[r], @stop(node, r))
        and entries[r].adds_up()
        and @resources[r].is_safe(entries[r], @stop(node, r))
    }
}

spec fn Step.amounts(self) -> [Int] { @entries.map(entry => entry.after) }

spec fn Network.is_first_step(self, step: Step, from: Size, start: [Int]) -> Bool {
  step.edge is none and step.node == from and @are_entries(step.entries, from, start, @zeros())
}

// Whether a step goes along a real edge, from where the last one ended and with what it left.
spec fn Network.is_next_step(self, last: Step, step: Step) -> Bool {
  step.edge is some(id)
    and id < @edges.size
    and @edges[id].from == last.node
    and @edges[id].to == step.node
    and @are_entries(step.entries, step.node, last.amounts(), @edges[id].changes)
}

spec fn Network.is_ledger(self, steps: [Step], from: Size, start: [Int]) -> Bool {
  steps.size > 0
    and @is_first_step(steps[0], from, start)
    and every i in 1..steps.size { @is_next_step(steps[i - 1], steps[i]) }
}

spec fn ledger_to(at: Int, visits: [Visit]) -> [Step] {
  decreases max(at, 0)

  visit = visits.get(at) else return []
  if visit.previous is some(previous) and previous < at {
    ledger_to(previous, visits) + [visit.step]
  } else {
    [visit.step]
  }
}

// Whether a route goes from `from` to `to` within the limits, with a true ledger and true totals.
spec fn Network.is_route(self, route: Route, from: Size, to: Size, start: [Int]) -> Bool {
  steps = ledger_to(route.last, route.visits)  // This is what `route.ledger()` returns.
  @is_ledger(steps, from, start)
    and steps.last() is some(last)
    and last.node == to
    and route.totals == last.amounts()
}

// Whether `a` is at least as good as `b` in every resource.
spec fn Network.is_no_worse(self, a: [Int], b: [Int]) -> Bool {
  every r in 0..@resources.size {
    r < a.size and r < b.size and @resources[r].is_no_worse(a[r], b[r])
  }
}

// Whether each of `a` and `b` is better than the other in some resource.
spec fn Network.is_trade_off(self, a: [Int], b: [Int]) -> Bool {
  not @is_no_worse(a, b) and not @is_no_worse(b, a)
}

// Whether `a` is better than `b` in some resource, and the same in all the earlier ones.
spec fn Network.comes_before(self, a: [Int], b: [Int]) -> Bool {
  any r in 0..@resources.size {
    r < a.size
      and r < b.size
      and not @resources[r].is_no_worse(b[r], a[r])
      and every i in 0..r { a[i] == b[i] }
  }
}

spec fn Network.are_trade_offs_in_order(self, found: [Route]) -> Bool {
  every j in 0..found.size {
    every i in 0..j {
      @is_trade_off(found[i].totals, found[j].totals)
        and @comes_before(found[i].totals, found[j].totals)
    }
  }
}

// Where trying an edge from one of a search's partial routes leads.
spec fn Search.tried(self, parent: Size, id: Size) -> Position? {
  @network.extended(try @kept.get(parent), id)
}

spec fn Scout.tried(self, via: Via) -> Position? {
  @network.extended(try @kept.get(via.parent), via.edge)
}

// When the caller gave an edge limit, only a trial has none.
spec fn Search.has_no_edge_limit(self) -> Bool { @goal.criteria.edge_limit is none }

// How many edges have been tried, by a search and its scout together.
spec fn tries() -> Int { Search.extend.calls.size + Scout.extend.calls.size }

// Whether one of the routes is at least as good as a position, if that's at the goal.
spec fn Network.accounts_for(self, found: [Route], to: Int, position: Position?) -> Bool {
  if position is some(end) and end.node == to {
    any route in found { @is_no_worse(route.totals, end.amounts) }
  }
}

// The rest say what a caller's choices mean.

// Whether these criteria are just those choices, with each name looked up.
spec fn Criteria.follow(self, choices: Choices, network: Network) -> Bool {
  @suits(network)
    and @counted.size == choices.counting.size
    and @edge_limit == choices.edge_limit
    and @finish.size == choices.finish.size
    and (every i, measure in @counted {
      network.resources[measure.at].name == choices.counting[i].resource
        and measure.grain == choices.counting[i].grain
    })
    and every i, bound in @finish {
      network.resources[bound.at].name == choices.finish[i].resource
        and bound.worst == choices.finish[i].worst
    }
}

spec fn Criteria.is_met(self, totals: [Int]) -> Bool {
  every bound in @finish {
    bound.at < totals.size
      and if bound.better is :lower {
        totals[bound.at] <= bound.worst
      } else {
        totals[bound.at] >= bound.worst
      }
  }
}

spec fn is_short_enough(edge_count: Int, edge_limit: Size?) -> Bool {
  if edge_limit is some(limit) { edge_count <= limit }
}

// Each step of a true ledger but the first is one edge.
spec fn Route.edge_count(self) -> Int { ledger_to(@last, @visits).size - 1 }

// The nearest multiple of the grain that's no better than the total.
spec fn Measure.rounded(self, totals: [Int]) -> Int {
  opaque
  total = totals.get(@at) else 0
  @grain * if @better is :lower { total.ceil_div(@grain) } else { total.floor_div(@grain) }
}

spec fn Measure.rounds_as_well(self, a: [Int], b: [Int]) -> Bool {
  if @better is :lower { @rounded(a) <= @rounded(b) } else { @rounded(a) >= @rounded(b) }
}

// So a total that rounds as well as another is never a whole grain worse.
pub proof fn rounding_hides_less_than_a_grain(measure: Measure, a: [Int], b: [Int]) {
  require measure.at < a.size, measure.at < b.size, measure.rounds_as_well(a, b)
  claim if measure.better is :lower {
    a[measure.at] < b[measure.at] + measure.grain
  } else {
    a[measure.at] > b[measure.at] - measure.grain
  }
}

spec fn rounds_as_well(counted: [Measure], a: [Int], b: [Int]) -> Bool {
  every measure in counted { measure.rounds_as_well(a, b) }
}

// Routes go in order of these exact costs: those that count, and then all in the network's order.
spec fn Network.ranking(self, counted: [Measure], totals: [Int]) -> [Int] {
  counted.map(measure => @cost_of(totals, measure.at)) + @row_of(totals, none)
}

// Whether `a` beats `b` in what counts, or ties with it and is no worse by exact totals.
spec fn Network.is_as_welcome(self, counted: [Measure], a: [Int], b: [Int]) -> Bool {
  if counted.is_empty() { return @is_no_worse(a, b) }
  rounds_as_well(counted, a, b)
    and (not rounds_as_well(counted, b, a) or @ranking(counted, a) <= @ranking(counted, b))
}

spec fn Network.has_as_welcome(self, counted: [Measure], found: [Route], totals: [Int]) -> Bool {
  any route in found { @is_as_welcome(counted, route.totals, totals) }
}

// Whether no route beats or ties another in what counts, and they come best first.
spec fn Network.is_shortlist(self, counted: [Measure], found: [Route]) -> Bool {
  if counted.is_empty() { return @are_trade_offs_in_order(found) }
  every j in 0..found.size {
    every i in 0..j {
      not rounds_as_well(counted, found[i].totals, found[j].totals)
        and not rounds_as_well(counted, found[j].totals, found[i].totals)
        and @ranking(counted, found[i].totals) < @ranking(counted, found[j].totals)
    }
  }
}

// Whether one of the routes is as welcome as a position, if that's at the goal and meets the
// finish.
spec fn Network.answers_for(
  self,
  criteria: Criteria,
  found: [Route],
  to: Int,
  position: Position?,
) -> Bool {
  if position is some(end) and end.node == to and criteria.is_met(end.amounts) {
    @has_as_welcome(criteria.counted, found, end.amounts)
  }
}
