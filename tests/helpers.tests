// What the tests share for calling the package: building a network, searching it, and reading the
// answer.
import routes { Choices, Finish, Network, Outcome, Resource, Route }
import /bench/grids { cents, charge, minutes }
import ./worlds { Road, World }

pub const usual_resources: List<Resource> = [minutes, cents, charge]

// By default there's just room for a ladder.
pub fn network_of(
  edges: [(Int, Int, List<Int>)],
  resources: [Resource] = usual_resources,
  node_count: Size = 43,
) -> Network {
  var network = Network.new(resources, node_count)
  for (from, to, changes) in edges { network.add_edge(from, to, changes) }
  network
}

// Adds 2^40 ways from the node `foot` to the one that's 40 higher. They spend the first two
// resources, and none of them beats another.
pub fn with_ladder(take network: Network, foot: Size = 2) -> Network {
  for rung in 0..40 {
    for spent in 0..2 {
      changes =
        List.filled_by(network.resources.size, at => if at == spent { 1 << rung } else { 0 })
      network.add_edge(foot + rung, foot + rung + 1, changes)
    }
  }

  network
}

pub fn network_for(world: World) -> Network {
  var network = Network.new(world.resources, world.rules.size)
  for road in world.roads { network.add_edge(road.from, road.to, road.changes) }
  for node, rules in world.rules {
    for at, rule in rules {
      name = world.resources[at].name
      if rule.low is not none or rule.high is not none {
        network.set_window(node, name, rule.low, rule.high)
      }

      if rule.cap is some(cap) { network.set_refill(node, name, cap, rule.amount) }
    }
  }

  network
}

// `worst` is indexed by resource.
pub fn finish_for(world: World, worst: [Int?]) -> List<Finish> {
  var finish = List<Finish>()
  for at, resource in world.resources {
    if worst[at] is some(total) {
      finish.push(Finish { resource: resource.name, worst: total })
    }
  }

  finish
}

// An Outcome, with just the totals of each route.
pub type Answer = complete(List<List<Int>>) | incomplete(List<List<Int>>)

// Searches from node 0. Each resource starts at its cap, or at 0 if it has none.
pub fn answer(
  network: Network,
  choices: Choices = Choices.new(),
  work_limit: Size? = none,
  to: Int = 1,
) -> Answer {
  start = network.resources.map(resource => resource.cap else 0)
  match network.search(0, to, start, work_limit, choices) {
    :complete(found) => :complete(found.map(route => route.totals))
    :incomplete(found) => :incomplete(found.map(route => route.totals))
  }
}

// Searches from node 0 with `work` tries, and those that finding a first route may add. Those are
// at most half of the tries until there is one.
pub fn search_within(
  network: Network,
  to: Int,
  start: [Int],
  work: Size,
  choices: Choices = Choices.new(),
) -> Outcome {
  var extra = 0
  while extra < work and network.search(0, to, start, 2 * extra, choices) is :incomplete([]) {
    extra += 1
  }

  network.search(0, to, start, work + extra, choices)
}

pub fn expect_true_ledger(world: World, route: Route) {
  var node = world.from, amounts = copy world.start
  for at, step in route.ledger() {
    expect (step.edge is none) == (at == 0)
    road = if step.edge is some(id) {
      world.roads[id]
    } else {
      Road { from: node, to: node, changes: world.start.map(_ => 0) }
    }

    expect road.from == node and road.to == step.node
    expect world.entries(step.node, amounts, road.changes) == step.entries
    (node, amounts) = (step.node, step.entries.map(entry => entry.after))
  }

  expect not route.ledger().is_empty() and node == world.to and amounts == route.totals
}
