// How much of a resource a partial route can afford to have spent, and still get to the goal.
//
// Each resource is judged alone. So a route that's outside one's leeway is sure to be stopped, by a
// limit, a window or the finish, but one that's inside all of them may be stopped too.
part of routes

// `worst` has the highest cost in the resource `at` that will do at each node, after its refill.
// It's none where no amount will.
type Leeway { at: Size, better: Better, worst: List<Int?> }

fn Leeway.allows(self, label: Label) -> Bool {
  require @at < label.amounts.size
  claim result != @rules_out(label.position())

  @worst[label.node] is some(worst) and @better.cost(label.amounts[@at]) <= worst
}

// Returns a leeway for each resource that could stop a route.
fn Network.leeways(self, goal: Size, finish: [Bound]) -> List<Leeway> {
  claim every leeway in result { leeway.suits(self, goal, finish) }

  var leeways = List<Leeway>()
  for at, resource in @resources {
    last = finish.first_where(bound => bound.at == at)?.worst
    if last is none and resource.limit is none and not @has_closing_window(at) { continue }
    worst = @worst_costs_to(goal, at, resource.better.cost_or_any(last))
    leeways.push(Leeway { at, better: resource.better, worst })
  }

  leeways
}

fn Network.has_closing_window(self, resource: Size) -> Bool {
  better = @resources[resource].better
  any node in 0..@nodes.size { @stop(node, resource).window.closes(better) is not none }
}

// A loop that gains a little on each lap could raise a node's cost almost forever, and no work
// limit counts this. So after this many turns at a node, any cost will do there.
const most_turns = 4

// Works backward from the goal, where `last` will do, taking the highest cost first as Dijkstra's
// algorithm takes the lowest. A node only has a second turn if a gain or a refill raises its cost.
fn Network.worst_costs_to(self, goal: Size, resource: Size, last: Int) -> List<Int?> {
  proved require resource < @resources.size
  claim result.size == @nodes.size
    and goal < result.size
    and result[goal] is some(cost)
    and cost >= last
  claim every edge in @edges { @passes_back(edge, result, resource) }

  var worst = List<Int?>.filled(@nodes.size, none), queue = Heap<(Int, Size)>()
  var turns = List.filled(@nodes.size, 0)
  worst[goal] = last
  queue.push((last, goal), (a, b) => a.0 > b.0)
  while queue.pop((a, b) => a.0 > b.0) is some((cost, node)) {
    invariant worst.size == @nodes.size and worst[goal] is some(at_goal) and at_goal >= last
    invariant every edge in @edges {
      is_queued(edge.to, worst, queue.items()) or @passes_back(edge, worst, resource)
    }

    if cost != worst[node] { continue }
    turns[node] += 1
    after = if turns[node] > most_turns { any_cost } else { cost }
    worst[node] = after
    arrival = @resources[resource].worst_arrival(@stop(node, resource), after) else continue
    entrances = @nodes[node].entrances
    for at, id in entrances {
      invariant worst.size == @nodes.size and worst[goal] is some(at_goal) and at_goal >= last
      invariant every edge in @edges {
        is_queued(edge.to, worst, queue.items())
          or edge.to == node
          or @passes_back(edge, worst, resource)
      }

      invariant is_queued(node, worst, queue.items())
        or (worst[node] == after
          and every i in 0..at { @passes_back(@edges[entrances[i]], worst, resource) })

      edge = @edges[id]
      before = @resources[resource].better.worst_before(edge.changes[resource], arrival)
      if worst[edge.from] is some(known) and known >= before { continue }
      worst[edge.from] = before
      queue.push((before, edge.from), (a, b) => a.0 > b.0)
    }
  }

  worst
}
