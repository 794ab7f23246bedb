// Searches with amounts near the ends of an Int, against a model that works in 128 bits.
import random
import routes { Entry, Resource, Route }
import ./helpers { network_for }
import ./random_worlds { between }
import ./worlds { Road, Rule, World }

type Move = refused | too_large(List<Text>) | made(List<Entry>)

// Returns an entry's spilled, arrival, waited, refilled and after, or none if the step is refused.
// It mirrors a resource that's better when it's lower, so that higher is always better here.
fn wide_entry(resource: Resource, rule: Rule, before: i128, change: Int) -> List<i128>? {
  good: i128 = if resource.better is :higher { 1 } else { -1 }
  (worst, best) = if good > 0 { (rule.low, rule.high) } else { (rule.high, rule.low) }
  moved = good * before + good * change
  arrival = at_most(moved, good, resource.cap)
  ready = at_most(arrival, good, best)
  if [worst, resource.limit].any(bound => bound is some(least) and ready < good * least) {
    return none
  }

  var after = ready
  if rule.cap is some(cap) {
    full = at_most(good * cap, good, resource.cap)
    after += at_most(max(full - ready, 0), 1, rule.amount)
  }

  [moved - arrival, arrival, ready - arrival, after - ready, after].map(number => good * number)
}

fn at_most(amount: i128, good: i128, bound: Int?) -> i128 {
  if bound is some(most) { min(amount, good * most) } else { amount }
}

fn move_to(world: World, node: Size, before: [Int], changes: [Int]) -> Move {
  var entries = List<Entry>(), too_large = List<Text>()
  for at, resource in world.resources {
    wide = wide_entry(resource, world.rules[node][at], before[at], changes[at]) else return :refused
    if wide.filter_map(number => Int.of(number)) is [spilled, arrival, waited, refilled, after] {
      entries.push(Entry {
        before: before[at],
        change: changes[at],
        spilled,
        arrival,
        waited,
        refilled,
        after,
      })
    } else {
      too_large.push(resource.name)
    }
  }

  if too_large.is_empty() { :made(entries) } else { :too_large(too_large) }
}

// A step that keeps to the limits, but is too large in these resources.
data Overflow { node: Size, before: List<Int>, names: List<Text> }

// `states` has all the amounts that a route can have at each node.
data Survey { states: List<List<List<Int>>>, overflows: List<Overflow> = [] }

fn survey_of(world: World) -> Survey {
  var survey = Survey { states: List.filled(world.rules.size, List<List<Int>>()) }
  var pending: List<(Road, List<Int>)> = [(first_road(world), world.start)]
  while pending.pop() is some((road, before)) {
    match move_to(world, road.to, before, road.changes) {
      :refused => {}
      :too_large(names) => survey.overflows.push(Overflow { node: road.from, before, names })
      :made(entries) => {
        amounts = entries.map(entry => entry.after)
        if survey.states[road.to].has(amounts) { continue }
        survey.states[road.to].push(amounts)
        for next in world.roads {
          if next.from == road.to { pending.push((next, amounts)) }
        }
      }
    }
  }

  survey
}

fn first_road(world: World) -> Road {
  Road { from: world.from, to: world.from, changes: world.start.map(_ => 0) }
}

// Whether one resource alone lets a route go on to the goal, however large its numbers get.
fn has_way_on(world: World, node: Size, at: Size, amount: Int) -> Bool {
  resource = world.resources[at]
  var best = List<i128?>.filled(world.rules.size, none)
  best[node] = amount
  for _ in world.rules {
    for road in world.roads {
      before = best[road.from] else continue
      entry = wide_entry(resource, world.rules[road.to][at], before, road.changes[at]) else continue
      known = best[road.to] else entry[4]
      best[road.to] = if resource.better is :lower {
        min(known, entry[4])
      } else {
        max(known, entry[4])
      }
    }
  }

  best[world.to] is not none
}

// A search has to try its first step, and each one from a state that nothing beats, that no
// resource is sure to stop, and that may help at the goal. Whether it tries any other isn't
// promised.
fn Survey.has_to_fail(self, world: World) -> Bool {
  @overflows.any(
    step => @states[step.node].is_empty()
      or (world.unbeaten(@states[step.node]).has(step.before)
        and (every at, amount in step.before { has_way_on(world, step.node, at, amount) })
        and world.may_help_on_arrival(step.node, step.before, @states[world.to]))
  )
}

fn expect_wide_ledger(world: World, route: Route) {
  var node = world.from, amounts = copy world.start
  for step in route.ledger() {
    road = if step.edge is some(id) { world.roads[id] } else { first_road(world) }
    expect road.from == node and road.to == step.node
    expect move_to(world, road.to, amounts, road.changes) == :made(step.entries)
    (node, amounts) = (step.node, step.entries.map(entry => entry.after))
  }

  expect node == world.to and amounts == route.totals
}

// Returns how many routes there were, or none if the search failed.
fn expect_routes_or_too_large(world: World) -> Size? {
  survey = survey_of(world)
  network = network_for(world)
  var work_limit: Size? = none
  if world.endless_gains().first() is some(name) {
    expect network.search(world.from, world.to, world.start) fails :needs_work_limit(named)
      and named == name
    work_limit = 100_000
  }

  outcome = network.search(world.from, world.to, world.start, work_limit) catch :too_large(name) {
    expect survey.overflows.any(
      step => step.names.has(name)
        and (survey.states[step.node].is_empty() or world.leads_to_goal(step.node))
    )
    return none
  }

  :complete(found) = outcome else panic("there are too few states to reach the work limit")
  expect not survey.has_to_fail(world)
  expect found.map(route => route.totals) == world.unbeaten(survey.states[world.to])
  for route in found { expect_wide_ledger(world, route) }
  found.size
}

// Returns a number within `nudge` of 0, of an end of an Int, or of halfway to one.
fn extreme(edit rng: random.Rng, nudge: Int) -> Int {
  quarters = [-2, -1, -1, 0, 0, 0, 1, 1, 2]
  loop {
    near = i128(quarters[rng.below(quarters.size)]) * (1 << 62)
    if Int.of(near + between(edit rng, -nudge, nudge)) is some(number) { return number }
  }
}

fn maybe_extreme(edit rng: random.Rng, one_in: Int, nudge: Int) -> Int? {
  if rng.below(one_in) == 0 { extreme(edit rng, nudge) } else { none }
}

fn extreme_rule(edit rng: random.Rng, nudge: Int) -> Rule {
  ends = List.filled_by(2, _ => extreme(edit rng, nudge)).sorted()
  Rule {
    low: if rng.below(10) == 0 { ends[0] } else { none },
    high: if rng.below(10) == 0 { ends[1] } else { none },
    cap: maybe_extreme(edit rng, 8, nudge),
    amount: maybe_extreme(edit rng, 2, nudge).map(amount => max(amount, 0)),
  }
}

// A world with loops has no nudges, since a loop could then take 2^64 laps to cross an Int.
fn extreme_world(edit rng: random.Rng) -> World {
  has_loops = rng.below(3) == 0
  nudge = if has_loops { 0 } else { 2 }
  node_count = between(edit rng, 2, 5)
  var resources = List<Resource>(), start = List<Int>()
  for at in 0..between(edit rng, 1, 3) {
    numbers = List.filled_by(3, _ => extreme(edit rng, nudge)).sorted()
    low: Int? = if rng.below(2) == 0 { numbers[0] } else { none }
    high: Int? = if rng.below(2) == 0 { numbers[2] } else { none }
    start.push(numbers[1])
    resources.push(
      if rng.below(2) == 0 {
        Resource { name: "r{at}", better: :lower, limit: high, cap: low }
      } else {
        Resource { name: "r{at}", better: :higher, limit: low, cap: high }
      }
    )
  }

  can_gain = resources.map(_ => rng.below(2) == 0)
  var roads = List<Road>()
  for _ in 0..between(edit rng, 1, 12) {
    (a, b) = (rng.below(node_count), rng.below(node_count))
    changes = List.filled_by(resources.size, at => {
      change = extreme(edit rng, nudge)
      if can_gain[at] {
        change
      } else if resources[at].better is :lower {
        max(change, 0)
      } else {
        min(change, 0)
      }
    })

    if has_loops {
      roads.push(Road { from: a, to: b, changes })
    } else if a != b {
      roads.push(Road { from: min(a, b), to: max(a, b), changes })
    }
  }

  rules = List.filled_by(node_count, _ => resources.map(_ => extreme_rule(edit rng, nudge)))
  World { resources, rules, roads, from: 0, to: node_count - 1, start }
}

test "near the ends of an Int, a search is exact or else has met a step that's too large" (
  seed: u64,
) {
  var rng = random.new(seed)
  for _ in 0..10 { _ = expect_routes_or_too_large(extreme_world(edit rng)) }
}

test "many of the extreme worlds are too large, and many have several routes" {
  var rng = random.new(1), too_large = 0, with_choices = 0
  for _ in 0..2000 {
    match expect_routes_or_too_large(extreme_world(edit rng)) {
      none => too_large += 1
      some(count) => if count > 1 { with_choices += 1 }
    }
  }

  expect too_large >= 200 and with_choices >= 100
}
