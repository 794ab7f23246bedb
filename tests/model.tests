// Compares the search with a model that visits every state that a route can be in, and drops
// nothing. The model calls none of the package's code.
import random
import routes { Entry, Network, Resource, Route }

data Road { from: Size, to: Size, changes: List<Int> }

// What a node does to one resource.
data Rule { low: Int? = none, high: Int? = none, cap: Int? = none, amount: Int? = none }

data World {
  resources: List<Resource>,
  // Indexed by node, and then by resource.
  rules: List<List<Rule>>,
  roads: List<Road>,
  from: Size,
  to: Size,
  start: List<Int>,
}

// Moves an amount one unit at a time, so that it shares no arithmetic with the package.
fn model_entry(resource: Resource, rule: Rule, before: Int, change: Int) -> Entry? {
  good = if resource.better is :higher { 1 } else { -1 }

  var amount = before, spilled = 0
  for _ in 0..change.abs() {
    if change.sign() == good and amount == resource.cap {
      spilled += good
    } else {
      amount += change.sign()
    }
  }

  arrival = amount
  while (good < 0 and amount < (rule.low else amount))
      or (good > 0 and amount > (rule.high else amount)) {
    amount -= good
  }

  ready = amount
  if ready < (rule.low else ready) or ready > (rule.high else ready) { return none }
  if rule.cap is some(cap) {
    while amount * good < cap * good
        and amount != resource.cap
        and (amount - ready).abs() != rule.amount {
      amount += good
    }
  }

  if resource.limit is some(limit) and [arrival, ready, amount].any(n => n * good < limit * good) {
    return none
  }

  Entry {
    before,
    change,
    spilled,
    arrival,
    waited: ready - arrival,
    refilled: amount - ready,
    after: amount,
  }
}

fn World.entries(self, node: Size, before: [Int], changes: [Int]) -> List<Entry>? {
  var entries = List<Entry>()
  for at, resource in @resources {
    entries.push(try model_entry(resource, @rules[node][at], before[at], changes[at]))
  }

  entries
}

// Returns all the totals that a route can reach the goal with.
fn World.reachable_totals(self) -> List<List<Int>> {
  var seen = Set<(Size, List<Int>)>(), pending = List<(Size, List<Int>)>()
  if @entries(@from, @start, @start.map(_ => 0)) is some(entries) {
    pending.push((@from, entries.map(entry => entry.after)))
  }

  while pending.pop() is some((node, amounts)) {
    if not seen.add((node, amounts)) { continue }
    for road in @roads {
      if road.from == node and @entries(road.to, amounts, road.changes) is some(entries) {
        pending.push((road.to, entries.map(entry => entry.after)))
      }
    }
  }

  seen.keys().filter(state => state.0 == @to).map(state => state.1)
}

// Turns totals into numbers that are all better when they're lower.
fn World.costs(self, totals: [Int]) -> List<Int> {
  List.filled_by(totals.size, at => if @resources[at].better is :lower {
    totals[at]
  } else {
    -totals[at]
  })
}

fn World.unbeaten(self, all: [List<Int>]) -> List<List<Int>> {
  var best = List<List<Int>>()
  costs = all.map(totals => @costs(totals))
  for at, own in costs {
    if not costs.any(other => other != own and every i in 0..own.size { other[i] <= own[i] }) {
      best.push_unique(all[at])
    }
  }

  best.sorted_by(totals => @costs(totals))
}

fn World.expect_true_ledger(self, route: Route) {
  var node = @from, amounts = copy @start
  for at, step in route.ledger() {
    expect (step.edge is none) == (at == 0)
    road = if step.edge is some(id) {
      @roads[id]
    } else {
      Road { from: node, to: node, changes: @start.map(_ => 0) }
    }

    expect road.from == node and road.to == step.node
    expect @entries(step.node, amounts, road.changes) == step.entries
    (node, amounts) = (step.node, step.entries.map(entry => entry.after))
  }

  expect not route.ledger().is_empty() and node == @to and amounts == route.totals
}

fn World.network(self) -> Network {
  var network = Network.new(@resources, @rules.size)
  for road in @roads { network.add_edge(road.from, road.to, road.changes) }
  for node, rules in @rules {
    for at, rule in rules {
      name = @resources[at].name
      if rule.low is not none or rule.high is not none {
        network.set_window(node, name, rule.low, rule.high)
      }

      if rule.cap is some(cap) { network.set_refill(node, name, cap, rule.amount) }
    }
  }

  network
}

fn between(edit rng: random.Rng, low: Int, high: Int) -> Int { low + rng.below(high - low + 1) }

fn sometimes(edit rng: random.Rng, one_in: Int, low: Int, high: Int) -> Int? {
  if rng.below(one_in) == 0 { between(edit rng, low, high) } else { none }
}

// The model needs finitely many states. So either the edges form no loops, or each resource has a
// limit, and a cap if an edge can improve it.
fn random_world(edit rng: random.Rng) -> World {
  has_loops = rng.below(2) == 0
  node_count = between(edit rng, 1, 7)
  var resources = List<Resource>(), start = List<Int>(), changes_of = List<(Int, Int)>()
  for at in 0..between(edit rng, 1, if has_loops { 3 } else { 4 }) {
    good = if rng.below(2) == 0 { 1 } else { -1 }
    can_gain = rng.below(2) == 0
    limit = sometimes(edit rng, if has_loops { 1 } else { 2 }, 2, 7).map(n => -n * good)
    cap = sometimes(edit rng, if has_loops and can_gain { 1 } else { 2 }, 2, 4).map(n => n * good)
    resources.push(Resource {
      name: "r{at}",
      better: if good > 0 { :higher } else { :lower },
      limit,
      cap,
    })

    start.push(between(edit rng, -2, 2))
    best_change = if can_gain { 2 * good } else { 0 }
    changes_of.push((min(best_change, -3 * good), max(best_change, -3 * good)))
  }

  var roads = List<Road>()
  for _ in 0..between(edit rng, 0, 24) {
    (a, b) = (rng.below(node_count), rng.below(node_count))
    changes = changes_of.map(((low, high)) => between(edit rng, low, high))
    if has_loops {
      roads.push(Road { from: a, to: b, changes })
    } else if a != b {
      roads.push(Road { from: min(a, b), to: max(a, b), changes })
    }
  }

  rules = List.filled_by(node_count, _ => resources.map(_ => Rule {
    low: sometimes(edit rng, 8, -5, 1),
    high: sometimes(edit rng, 8, 1, 5),
    cap: sometimes(edit rng, 6, -5, 5),
    amount: sometimes(edit rng, 2, 0, 3),
  }))

  from = if has_loops { rng.below(node_count) } else { 0 }
  World { resources, rules, roads, from, to: node_count - 1, start }
}

// Returns how many routes there were.
fn World.expect_same_routes(self) -> Size {
  :complete(found) = @network().search(@from, @to, @start) else panic("there's no work limit")
  expect found.map(route => route.totals) == @unbeaten(@reachable_totals())
  for route in found { @expect_true_ledger(route) }
  found.size
}

test "the search finds exactly the model's unbeaten totals, with true ledgers" (seed: u64) {
  var rng = random.new(seed)
  for _ in 0..10 { _ = random_world(edit rng).expect_same_routes() }
}

test "many of the random worlds have several routes to choose from" {
  var rng = random.new(1), with_choices = 0
  for _ in 0..1000 {
    if random_world(edit rng).expect_same_routes() > 1 { with_choices += 1 }
  }

  expect with_choices >= 150
}

test "a search with a work limit gives true routes, and all of them if it's complete" (seed: u64) {
  var rng = random.new(seed)
  world = random_world(edit rng)
  network = world.network()
  :complete(all) =
    network.search(world.from, world.to, world.start) else panic("there's no work limit")
  var work_limit = 0
  while network.search(world.from, world.to, world.start, work_limit) is :incomplete(found) {
    totals = found.map(route => route.totals)
    expect totals == world.unbeaten(totals)
    for route in found { world.expect_true_ledger(route) }
    work_limit += 1 + work_limit / 16
  }

  expect network.search(world.from, world.to, world.start, work_limit) is :complete(same)
    and same.map(route => route.ledger()) == all.map(route => route.ledger())
}

fn World.totals_within(self, network: Network, work_limit: Size) -> (List<List<Int>>, Bool) {
  match network.search(@from, @to, @start, work_limit) {
    :complete(found) => (found.map(route => route.totals), true)
    :incomplete(found) => (found.map(route => route.totals), false)
  }
}

// One try finds one route at most. So a search that held its routes back would have to return
// several new ones at once, by the time that it was complete.
test "one more unit of work loses no route, and adds at most one" (seed: u64) {
  var rng = random.new(seed)
  for _ in 0..4 {
    world = random_world(edit rng)
    network = world.network()
    var known = World { ..world, roads: [] }.reachable_totals()
    expect world.totals_within(network, 0).0 == known
    for work_limit in 1..=100 {
      (totals, is_complete) = world.totals_within(network, work_limit)
      added = totals.filter(each => not known.has(each))
      expect added.size <= 1 and totals == world.unbeaten(known + added)
      if is_complete { break }
      known = totals
    }
  }
}

test "a search that can only try the edges from its start returns the best of those" (seed: u64) {
  var rng = random.new(seed)
  for _ in 0..10 {
    world = random_world(edit rng)
    first = world.entries(world.from, world.start, world.start.map(_ => 0)) else continue
    amounts = first.map(entry => entry.after)
    exits = world.roads.filter(road => road.from == world.from)
    var reached: List<List<Int>> = if world.from == world.to { [amounts] } else { [] }
    for road in exits {
      if road.to == world.to and world.entries(road.to, amounts, road.changes) is some(entries) {
        reached.push(entries.map(entry => entry.after))
      }
    }

    expect world.totals_within(world.network(), exits.size).0 == world.unbeaten(reached)
  }
}
