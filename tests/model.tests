// Compares the search with a model that visits every state that a route can be in, and drops
// nothing.
import random
import routes { Network }
import ./helpers { expect_true_ledger, network_for }
import ./random_worlds { random_world }
import ./worlds { World }

// Returns how many routes there were.
fn World.expect_same_routes(self) -> Size {
  :complete(found) =
    network_for(self).search(@from, @to, @start) else panic("there's no work limit")
  expect found.map(route => route.totals) == @unbeaten(@reachable_totals())
  for route in found { expect_true_ledger(self, route) }
  found.size
}

test "the search finds exactly the model's unbeaten totals, with true ledgers" (seed: u64) {
  var rng = random.new(seed)
  for _ in 0..10 { _ = random_world(edit rng).expect_same_routes() }
}

test "the model that drops beaten states agrees with the one that drops nothing" (seed: u64) {
  var rng = random.new(seed)
  for _ in 0..10 {
    world = random_world(edit rng)
    expect world.trade_offs()[world.to] == world.unbeaten(world.reachable_totals())
  }
}

test "many of the random worlds have several routes to choose from" {
  var rng = random.new(1), with_choices = 0
  for _ in 0..1000 {
    if random_world(edit rng).expect_same_routes() > 1 { with_choices += 1 }
  }

  expect with_choices >= 150
}

test "a search with a work limit gives true routes, and all of them if it's complete" (seed: u64) {
  var rng = random.new(seed)
  world = random_world(edit rng)
  network = network_for(world)
  :complete(all) =
    network.search(world.from, world.to, world.start) else panic("there's no work limit")
  var work_limit = 0
  while network.search(world.from, world.to, world.start, work_limit) is :incomplete(found) {
    totals = found.map(route => route.totals)
    expect totals == world.unbeaten(totals)
    for route in found { expect_true_ledger(world, route) }
    work_limit += 1 + work_limit / 16
  }

  expect network.search(world.from, world.to, world.start, work_limit) is :complete(same)
    and same.map(route => route.ledger()) == all.map(route => route.ledger())
}

fn World.totals_within(self, network: Network, work_limit: Size) -> (List<List<Int>>, Bool) {
  match network.search(@from, @to, @start, work_limit) {
    :complete(found) => (found.map(route => route.totals), true)
    :incomplete(found) => (found.map(route => route.totals), false)
  }
}

// One try finds one route at most. So a search that held its routes back would have to return
// several new ones at once, by the time that it was complete.
test "one more unit of work loses no route, and adds at most one" (seed: u64) {
  var rng = random.new(seed)
  for _ in 0..4 {
    world = random_world(edit rng)
    network = network_for(world)
    var known = World { ..world, roads: [] }.reachable_totals()
    expect world.totals_within(network, 0).0 == known
    for work_limit in 1..=100 {
      (totals, is_complete) = world.totals_within(network, work_limit)
      added = totals.filter(each => not known.has(each))
      expect added.size <= 1 and totals == world.unbeaten(known + added)
      if is_complete { break }
      known = totals
    }
  }
}

test "a search that can only try the edges from its start returns the best of those" (seed: u64) {
  var rng = random.new(seed)
  for _ in 0..10 {
    world = random_world(edit rng)
    first = world.entries(world.from, world.start, world.start.map(_ => 0)) else continue
    amounts = first.map(entry => entry.after)
    exits = world.roads.filter(road => road.from == world.from)
    var reached: List<List<Int>> = if world.from == world.to { [amounts] } else { [] }
    for road in exits {
      if road.to == world.to and world.entries(road.to, amounts, road.changes) is some(entries) {
        reached.push(entries.map(entry => entry.after))
      }
    }

    expect world.totals_within(network_for(world), exits.size).0 == world.unbeaten(reached)
  }
}
