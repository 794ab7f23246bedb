// How much of a resource a partial route can afford to have spent, and still get to the goal.
//
// Each resource is judged alone. So a route that's outside one's leeway is sure to be stopped, by a
// limit, a window or the finish, but one that's inside all of them may be stopped too.
part of routes

// `worst` has the highest cost in the resource `at` that will do at each node, after its refill.
// It's none where no amount will.
type Leeway { at: Size, better: Better, worst: List<Int?> }

fn Leeway.allows(self, label: Label) -> Bool {
  @worst[label.node] is some(worst) and @better.cost(label.amounts[@at]) <= worst
}

// Returns a leeway for each resource that could stop a route.
fn Network.leeways(self, goal: Size, finish: [Bound]) -> List<Leeway> {
  var leeways = List<Leeway>()
  for at, resource in @resources {
    last = finish.first_where(bound => bound.at == at)?.worst
    if last is none and resource.limit is none and not @has_closing_window(at) { continue }
    worst = @worst_costs_to(goal, at, resource.better.cost_or_any(last))
    leeways.push(Leeway { at, better: resource.better, worst })
  }

  leeways
}

fn Network.has_closing_window(self, resource: Size) -> Bool {
  better = @resources[resource].better
  any node in 0..@nodes.size { @stop(node, resource).window.closes(better) is not none }
}

// A loop that gains a little on each lap could raise a node's cost almost forever, and no work
// limit counts this. So after this many turns at a node, any cost will do there.
const most_turns = 4

// Works backward from the goal, where `last` will do, taking the highest cost first as Dijkstra's
// algorithm takes the lowest. A node only has a second turn if a gain or a refill raises its cost.
fn Network.worst_costs_to(self, goal: Size, resource: Size, last: Int) -> List<Int?> {
  var worst = List<Int?>.filled(@nodes.size, none), queue = Heap<(Int, Size)>()
  var turns = List.filled(@nodes.size, 0)
  worst[goal] = last
  queue.push((last, goal), (a, b) => a.0 > b.0)
  while queue.pop((a, b) => a.0 > b.0) is some((cost, node)) {
    if cost != worst[node] { continue }
    turns[node] += 1
    after = if turns[node] > most_turns { any_cost } else { cost }
    worst[node] = after
    arrival = @resources[resource].worst_arrival(@stop(node, resource), after) else continue
    for id in @nodes[node].entrances {
      edge = @edges[id]
      before = @resources[resource].better.worst_before(edge.changes[resource], arrival)
      if worst[edge.from] is some(known) and known >= before { continue }
      worst[edge.from] = before
      queue.push((before, edge.from), (a, b) => a.0 > b.0)
    }
  }

  worst
}
