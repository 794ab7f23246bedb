// Searches among loops that a cap or another resource's limit may or may not end.
import random
import routes { Resource }
import ./helpers { expect_true_ledger, network_for }
import ./random_worlds { between, sometimes }
import ./worlds { Road, Rule, World }

fn looping_world(edit rng: random.Rng) -> World {
  node_count = between(edit rng, 1, 6)
  var resources = List<Resource>(), changes_of = List<List<Int>>()
  for at in 0..between(edit rng, 2, 4) {
    good = if rng.below(2) == 0 { 1 } else { -1 }
    resources.push(Resource {
      name: "r{at}",
      better: if good > 0 { :higher } else { :lower },
      limit: if rng.below(3) == 0 { none } else { -good * between(edit rng, 0, 9) },
      cap: sometimes(edit rng, 3, 0, 6).map(n => n * good),
    })

    gains: List<Int> = if rng.below(2) == 0 { [-3, -2, -1, 0, 1, 2] } else { [-2, -1, -1, 0] }
    changes_of.push(gains.map(gain => gain * good))
  }

  roads = List.filled_by(between(edit rng, 1, 12), _ => Road {
    from: rng.below(node_count),
    to: rng.below(node_count),
    changes: changes_of.map(changes => changes[rng.below(changes.size)]),
  })

  rules = List.filled_by(node_count, _ => resources.map(_ => Rule {
    low: sometimes(edit rng, 12, -5, 0),
    high: sometimes(edit rng, 12, 0, 5),
    cap: sometimes(edit rng, 12, -5, 5),
    amount: sometimes(edit rng, 2, 0, 3),
  }))

  (from, to) = (rng.below(node_count), rng.below(node_count))
  World { resources, rules, roads, from, to, start: resources.map(_ => 0) }
}

fn World.expect_an_end(self) {
  network = network_for(self)
  if @endless_gains().first() is some(name) {
    expect network.search(@from, @to, @start) fails :needs_work_limit(named) and named == name
    expect network.search(@from, @to, @start, work_limit: 50) succeeds
    return
  }

  // A search that would never end fails here, and doesn't hang below.
  expect network.search(@from, @to, @start, work_limit: 100_000) is :complete(_)
  :complete(found) = network.search(@from, @to, @start) else panic("there's no work limit")
  expect found.map(route => route.totals) == @trade_offs()[@to]
  for route in found { expect_true_ledger(self, route) }
}

test "a search ends by itself, unless a loop gains that no cap or limit ends" (seed: u64) {
  var rng = random.new(seed)
  for _ in 0..10 { looping_world(edit rng).expect_an_end() }
}

test "the looping worlds have gains that are endless, ended by a limit and ended by a cap" {
  var rng = random.new(1), endless = 0, limited = 0, capped = 0
  for _ in 0..1000 {
    world = looping_world(edit rng)
    world.expect_an_end()
    if not world.endless_gains().is_empty() {
      endless += 1
      continue
    }

    no_limits = world.resources.map(resource => Resource { ..resource, limit: none })
    no_caps = world.resources.map(resource => Resource { ..resource, cap: none })
    if not World { ..world, resources: no_limits }.endless_gains().is_empty() { limited += 1 }
    if not World { ..world, resources: no_caps }.endless_gains().is_empty() { capped += 1 }
  }

  expect endless >= 100 and limited >= 50 and capped >= 50
}

test "with no limit or window in the way, three tries for each edge find a route" (seed: u64) {
  var rng = random.new(seed)
  for _ in 0..20 {
    var world = looping_world(edit rng)
    for edit resource in world.resources { resource.limit = none }
    world.rules =
      world.rules.map(rules => rules.map(rule => Rule { ..rule, low: none, high: none }))
    outcome = network_for(world).search(world.from, world.to, world.start, 3 * world.roads.size)
    expect outcome is :complete(found) | :incomplete(found)
      and found.is_empty() != world.leads_to_goal(world.from)
  }
}

test "among endless loops too, more work gives true routes and never a worse answer" (seed: u64) {
  var rng = random.new(seed)
  for _ in 0..4 {
    world = looping_world(edit rng)
    network = network_for(world)
    var known = List<List<Int>>()
    for work_limit in 0..40 {
      :incomplete(found) = network.search(world.from, world.to, world.start, work_limit) else break
      totals = found.map(route => route.totals)
      expect totals == world.unbeaten(known + totals)
      for route in found { expect_true_ledger(world, route) }
      known = totals
    }
  }
}
