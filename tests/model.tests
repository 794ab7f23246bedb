// Compares the search with a model that visits every state that a route can be in, and drops
// nothing.
import random
import routes { Network, Resource }
import ./worlds { Road, Rule, World, between, sometimes }

// The model needs finitely many states. So either the edges form no loops, or each resource has a
// limit, and a cap if an edge can improve it.
fn random_world(edit rng: random.Rng) -> World {
  has_loops = rng.below(2) == 0
  node_count = between(edit rng, 1, 7)
  var resources = List<Resource>(), start = List<Int>(), changes_of = List<(Int, Int)>()
  for at in 0..between(edit rng, 1, if has_loops { 3 } else { 4 }) {
    good = if rng.below(2) == 0 { 1 } else { -1 }
    can_gain = rng.below(2) == 0
    limit = sometimes(edit rng, if has_loops { 1 } else { 2 }, 2, 7).map(n => -n * good)
    cap = sometimes(edit rng, if has_loops and can_gain { 1 } else { 2 }, 2, 4).map(n => n * good)
    resources.push(Resource {
      name: "r{at}",
      better: if good > 0 { :higher } else { :lower },
      limit,
      cap,
    })

    start.push(between(edit rng, -2, 2))
    best_change = if can_gain { 2 * good } else { 0 }
    changes_of.push((min(best_change, -3 * good), max(best_change, -3 * good)))
  }

  var roads = List<Road>()
  for _ in 0..between(edit rng, 0, 24) {
    (a, b) = (rng.below(node_count), rng.below(node_count))
    changes = changes_of.map(((low, high)) => between(edit rng, low, high))
    if has_loops {
      roads.push(Road { from: a, to: b, changes })
    } else if a != b {
      roads.push(Road { from: min(a, b), to: max(a, b), changes })
    }
  }

  rules = List.filled_by(node_count, _ => resources.map(_ => Rule {
    low: sometimes(edit rng, 8, -5, 1),
    high: sometimes(edit rng, 8, 1, 5),
    cap: sometimes(edit rng, 6, -5, 5),
    amount: sometimes(edit rng, 2, 0, 3),
  }))

  from = if has_loops { rng.below(node_count) } else { 0 }
  World { resources, rules, roads, from, to: node_count - 1, start }
}

// Returns how many routes there were.
fn World.expect_same_routes(self) -> Size {
  :complete(found) = @network().search(@from, @to, @start) else panic("there's no work limit")
  expect found.map(route => route.totals) == @unbeaten(@reachable_totals())
  for route in found { @expect_true_ledger(route) }
  found.size
}

test "the search finds exactly the model's unbeaten totals, with true ledgers" (seed: u64) {
  var rng = random.new(seed)
  for _ in 0..10 { _ = random_world(edit rng).expect_same_routes() }
}

test "the model that drops beaten states agrees with the one that drops nothing" (seed: u64) {
  var rng = random.new(seed)
  for _ in 0..10 {
    world = random_world(edit rng)
    expect world.trade_offs()[world.to] == world.unbeaten(world.reachable_totals())
  }
}

test "many of the random worlds have several routes to choose from" {
  var rng = random.new(1), with_choices = 0
  for _ in 0..1000 {
    if random_world(edit rng).expect_same_routes() > 1 { with_choices += 1 }
  }

  expect with_choices >= 150
}

test "a search with a work limit gives true routes, and all of them if it's complete" (seed: u64) {
  var rng = random.new(seed)
  world = random_world(edit rng)
  network = world.network()
  :complete(all) =
    network.search(world.from, world.to, world.start) else panic("there's no work limit")
  var work_limit = 0
  while network.search(world.from, world.to, world.start, work_limit) is :incomplete(found) {
    totals = found.map(route => route.totals)
    expect totals == world.unbeaten(totals)
    for route in found { world.expect_true_ledger(route) }
    work_limit += 1 + work_limit / 16
  }

  expect network.search(world.from, world.to, world.start, work_limit) is :complete(same)
    and same.map(route => route.ledger()) == all.map(route => route.ledger())
}

fn World.totals_within(self, network: Network, work_limit: Size) -> (List<List<Int>>, Bool) {
  match network.search(@from, @to, @start, work_limit) {
    :complete(found) => (found.map(route => route.totals), true)
    :incomplete(found) => (found.map(route => route.totals), false)
  }
}

// One try finds one route at most. So a search that held its routes back would have to return
// several new ones at once, by the time that it was complete.
test "one more unit of work loses no route, and adds at most one" (seed: u64) {
  var rng = random.new(seed)
  for _ in 0..4 {
    world = random_world(edit rng)
    network = world.network()
    var known = World { ..world, roads: [] }.reachable_totals()
    expect world.totals_within(network, 0).0 == known
    for work_limit in 1..=100 {
      (totals, is_complete) = world.totals_within(network, work_limit)
      added = totals.filter(each => not known.has(each))
      expect added.size <= 1 and totals == world.unbeaten(known + added)
      if is_complete { break }
      known = totals
    }
  }
}

test "a search that can only try the edges from its start returns the best of those" (seed: u64) {
  var rng = random.new(seed)
  for _ in 0..10 {
    world = random_world(edit rng)
    first = world.entries(world.from, world.start, world.start.map(_ => 0)) else continue
    amounts = first.map(entry => entry.after)
    exits = world.roads.filter(road => road.from == world.from)
    var reached: List<List<Int>> = if world.from == world.to { [amounts] } else { [] }
    for road in exits {
      if road.to == world.to and world.entries(road.to, amounts, road.changes) is some(entries) {
        reached.push(entries.map(entry => entry.after))
      }
    }

    expect world.totals_within(world.network(), exits.size).0 == world.unbeaten(reached)
  }
}
