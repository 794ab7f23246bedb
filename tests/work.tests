// Checks that a search spends no work on partial routes that it could have known were beaten, or
// couldn't help at the goal.
import random
import routes { Choices, Network, Resource }
import ./helpers { network_for, search_within }
import ./random_worlds { Use, random_kinds, tied_world }
import ./worlds { Road, Rule, World }

// Each of 40 stages has a plain road, and one that's as fast, with a deposit that's paid back twice
// over.
fn deposits(names: [Str], pace: fn(Int) -> Int) -> Network {
  stages = 40
  var network = Network.new(names.map(name => Resource { name, better: :lower }), 2 * stages + 1)
  for stage in 0..stages {
    (node, deposit) = (2 * stage, 1 << (stages - stage))
    for (from, to, cents) in [(0, 2, 0), (0, 1, deposit), (1, 2, -2 * deposit)] {
      changes = names.map(name => if name == "cents" { cents } else { pace(stage) * (to - from) })
      network.add_edge(node + from, node + to, changes)
    }
  }

  network
}

fn expect_every_deposit(network: Network, work_limit: Size) {
  expect search_within(network, network.node_count() - 1, [0, 0], work_limit) is :complete([route])
    and route.nodes().size == network.node_count()
}

test "refunds on equally fast roads take one try for each edge, whichever resource is first" {
  network = deposits(each(["minutes", "cents"], ["cents", "minutes"]), _ => 1)
  expect_every_deposit(network, work_limit: network.edges.size)
}

test "refunds on roads that take no time need at most one try of each edge for each node" {
  timed_stages = each(0, 5)
  network = deposits(
    each(["minutes", "cents"], ["cents", "minutes"]),
    stage => if stage < timed_stages { 1 } else { 0 },
  )
  expect_every_deposit(network, work_limit: network.edges.size * network.node_count())
}

// Counts the tries of a plain search that goes in rounds, as Bellman-Ford does. Each round adds one
// edge to the partial routes that the last round made and didn't beat.
fn work_in_rounds(world: World) -> Size {
  var best = List.filled(world.rules.size, List<List<Int>>()), work = 0
  first = Road { from: world.from, to: world.from, changes: world.start.map(_ => 0) }
  var tries: List<(Road, List<Int>)> = [(first, world.start)]
  while not tries.is_empty() {
    var reached = copy best
    for (road, before) in tries {
      entries = world.entries(road.to, before, road.changes) else continue
      reached[road.to].push(entries.map(entry => entry.after))
    }

    earlier = replace(edit best, reached.map(all => world.unbeaten(all)))
    tries.clear()
    for road in world.roads {
      for amounts in best[road.from] {
        if not earlier[road.from].has(amounts) { tries.push((road, amounts)) }
      }
    }

    work += tries.size
  }

  work
}

// Where only some roads are free, a route with fewer edges can come up later. Then a node may be
// visited again for each free step in a row.
test "a search needs no more work than a plain one that goes in rounds" (seed: u64) {
  var rng = random.new(seed)
  for _ in 0..5 {
    kinds = random_kinds(edit rng)
    world = tied_world(edit rng, kinds)
    is_mixed =
      kinds.has(:seldom_spent) and kinds.has(:spent_and_gained) and not kinds.has(:always_spent)
    work = work_in_rounds(world) * if is_mixed { world.rules.size } else { 1 }
    expect search_within(network_for(world), world.to, world.start, work) is :complete(_)
  }
}

test "if every road spends some one resource, only unbeaten partial routes are extended" (
  seed: u64,
) {
  var rng = random.new(seed)
  for _ in 0..5 {
    var kinds = random_kinds(edit rng) + [Use.always_spent]
    rng.shuffle(edit kinds)
    world = tied_world(edit rng, kinds)
    best = world.trade_offs()
    work = world.roads.sum(road => best[road.from].size)
    expect search_within(network_for(world), world.to, world.start, work) is :complete(_)
  }
}

// The model counts edges as one more resource, which every road spends.
test "with an edge limit, only partial routes that are unbeaten counting edges are extended" (
  seed: u64,
) {
  var rng = random.new(seed)
  for _ in 0..5 {
    world = tied_world(edit rng, random_kinds(edit rng))
    edge_limit = 1 + rng.below(world.rules.size)
    var counting = copy world
    counting.resources.push(Resource { name: "edges", better: :lower, limit: edge_limit - 1 })
    counting.start.push(0)
    for edit road in counting.roads { road.changes.push(1) }
    for edit rules in counting.rules { rules.push(Rule {}) }

    best = counting.trade_offs()
    work = world.roads.sum(road => best[road.from].size)
    choices = Choices.new(edge_limit: edge_limit)
    expect search_within(network_for(world), world.to, world.start, work, choices) is :complete(_)
  }
}

test "wherever the goal is, only partial routes that may help there are extended" (seed: u64) {
  var rng = random.new(seed)
  for _ in 0..5 {
    var kinds = random_kinds(edit rng) + [Use.always_spent]
    rng.shuffle(edit kinds)
    var world = tied_world(edit rng, kinds)
    world.to = rng.below(world.rules.size)
    best = world.trade_offs()
    work = world.useful_work(best)
    expect search_within(network_for(world), world.to, world.start, work) is :complete(found)
      and found.map(route => route.totals) == best[world.to]
  }
}

// Such a route is as good as every partial route, though it only ties with many of them.
test "if nothing improves, a search is complete as soon as it finds a free route" (seed: u64) {
  var rng = random.new(seed)
  for _ in 0..5 {
    world = tied_world(edit rng, List.filled(rng.below(3), Use.seldom_spent))
    network = network_for(world)
    var work_limit = 0
    while network.search(0, world.to, world.start, work_limit) is :incomplete(found) {
      expect not found.any(route => route.totals == world.start)
      work_limit += 1
    }
  }
}
