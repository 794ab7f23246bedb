// Compares searches that make random choices with a model, which picks from every total that a
// route can reach the goal with.
import random
import routes { Choices, Counted, Resource }
import ./helpers { expect_true_ledger, finish_for, network_for }
import ./random_worlds { between, random_kinds, random_world, sometimes, tied_world }
import ./worlds { Road, Rule, World }

// `counted` has positions of resources, and the other lists are indexed by those.
data ModelChoices {
  counted: List<Size>,
  grains: List<Int>,
  finish: List<Int?>,
  is_listed: Bool,
  edge_limit: Size? = none,
}

fn random_choices(edit rng: random.Rng, world: World) -> ModelChoices {
  var counted = List<Size>.filled_by(world.resources.size, at => at)
  is_listed = rng.below(5) > 0
  if is_listed {
    rng.shuffle(edit counted)
    counted.truncate(between(edit rng, 1, counted.size))
  }

  grains = world.resources.map(_ => if is_listed { between(edit rng, 1, 4) } else { 1 })
  finish = world.resources.map(_ => sometimes(edit rng, 4, -4, 4))
  ModelChoices { counted, grains, finish, is_listed }
}

fn ModelChoices.real(self, world: World) -> Choices {
  finish = finish_for(world, @finish)
  counting = @counted.map(at => Counted { resource: world.resources[at].name, grain: @grains[at] })
  if @is_listed {
    Choices.new(counting, finish, @edge_limit)
  } else {
    Choices.new(none, finish, @edge_limit)
  }
}

fn ModelChoices.are_met_by(self, world: World, totals: [Int]) -> Bool {
  worst = world.costs(List.filled_by(totals.size, at => @finish[at] else totals[at]))
  every at, cost in world.costs(totals) { cost <= worst[at] }
}

// Worsens each counted cost a unit at a time, so that it shares no arithmetic with the package.
fn ModelChoices.rounded(self, world: World, totals: [Int]) -> List<i128> {
  @counted.map(at => {
    var cost = world.costs(totals)[at]
    while cost % @grains[at] != 0 { cost += 1 }
    cost
  })
}

fn ModelChoices.beats(self, world: World, a: [Int], b: [Int]) -> Bool {
  (ours, theirs) = (@rounded(world, a), @rounded(world, b))
  ours != theirs and every i in 0..ours.size { ours[i] <= theirs[i] }
}

fn ModelChoices.pick(self, world: World, all: [List<Int>]) -> List<List<Int>> {
  var order = copy @counted
  for at in 0..world.resources.size { order.push_unique(at) }
  met = all.filter(totals => @are_met_by(world, totals))

  var picked = List<List<Int>>(), seen = Set<List<i128>>()
  for totals in met.sorted_by(totals => order.map(at => world.costs(totals)[at])) {
    if seen.add(@rounded(world, totals)) and not met.any(other => @beats(world, other, totals)) {
      picked.push(totals)
    }
  }

  picked
}

// Returns the routes' totals, and whether the search was complete.
fn ModelChoices.search(self, world: World, work_limit: Size? = none) -> (List<List<Int>>, Bool) {
  outcome = network_for(world).search(world.from, world.to, world.start, work_limit, @real(world))
  :complete(found) | :incomplete(found) = outcome
  for route in found {
    expect_true_ledger(world, route)
    if @edge_limit is some(limit) { expect route.edges().size <= limit }
  }

  (found.map(route => route.totals), outcome is :complete(_))
}

test "a search returns just what the model picks, with true ledgers" (seed: u64) {
  var rng = random.new(seed)
  for _ in 0..10 {
    world = random_world(edit rng)
    choices = random_choices(edit rng, world)
    expect choices.search(world) == (choices.pick(world, world.reachable_totals()), true)
  }
}

test "many of the random choices change the answer, and many leave several routes" {
  var rng = random.new(1), changed = 0, with_choices = 0
  for _ in 0..2000 {
    world = random_world(edit rng)
    choices = random_choices(edit rng, world)
    all = world.reachable_totals()
    picked = choices.pick(world, all)
    expect choices.search(world) == (picked, true)
    if not picked.is_empty() and picked != world.unbeaten(all) { changed += 1 }
    if picked.size > 1 { with_choices += 1 }
  }

  expect changed >= 200 and with_choices >= 80
}

// So a higher limit is never worse, and a shortened search picks as a complete one does.
fn ModelChoices.expect_one_route_at_a_time(self, world: World) {
  var known = @pick(world, World { ..world, roads: [] }.reachable_totals())
  expect @search(world, 0).0 == known
  for work_limit in 1..=100 {
    (totals, is_complete) = @search(world, work_limit)
    added = totals.filter(each => not known.has(each))
    expect added.size <= 1 and totals == @pick(world, known + added)
    if is_complete {
      expect totals == @pick(world, world.reachable_totals(@edge_limit))
      break
    }

    known = totals
  }
}

test "one more unit of work adds at most one route to pick from" (seed: u64) {
  var rng = random.new(seed)
  for _ in 0..4 {
    world = random_world(edit rng)
    random_choices(edit rng, world).expect_one_route_at_a_time(world)
  }
}

// An edge limit leaves the model only so many states, so some of these worlds have loops that gain
// forever. Others have long ways to the goal, and many ties.
fn world_with_edge_limit(edit rng: random.Rng) -> (World, ModelChoices) {
  is_tied = rng.below(2) == 0
  var world = if is_tied {
    tied_world(edit rng, random_kinds(edit rng))
  } else {
    random_world(edit rng)
  }

  if rng.below(2) == 0 {
    for edit resource in world.resources { resource.cap = none }
  }

  edge_limit = rng.below(if is_tied { 6 } else { 4 })
  (world, ModelChoices { ..random_choices(edit rng, world), edge_limit })
}

test "with an edge limit, a search returns what the model picks of the short routes" (seed: u64) {
  var rng = random.new(seed)
  for _ in 0..10 {
    (world, choices) = world_with_edge_limit(edit rng)
    expect choices.search(world)
      == (choices.pick(world, world.reachable_totals(choices.edge_limit)), true)
  }
}

test "many of the random edge limits change the answer, and many end a gaining loop" {
  var rng = random.new(1), changed = 0, endless = 0
  for _ in 0..1000 {
    (world, choices) = world_with_edge_limit(edit rng)
    picked = choices.pick(world, world.reachable_totals(choices.edge_limit))
    expect choices.search(world) == (picked, true)
    if picked.is_empty() { continue }
    if not world.endless_gains().is_empty() {
      endless += 1
    } else if picked != ModelChoices { ..choices, edge_limit: none }.search(world).0 {
      changed += 1
    }
  }

  expect changed >= 50 and endless >= 30
}

test "with an edge limit too, one more unit of work adds at most one route" (seed: u64) {
  var rng = random.new(seed)
  for _ in 0..4 {
    (world, choices) = world_with_edge_limit(edit rng)
    choices.expect_one_route_at_a_time(world)
  }
}

test "an edge limit that's out of reach changes no answer" (seed: u64) {
  var rng = random.new(seed)
  for _ in 0..10 {
    world = random_world(edit rng)
    choices = ModelChoices { ..random_choices(edit rng, world), edge_limit: 1 << 56 }
    expect choices.search(world) == (choices.pick(world, world.reachable_totals()), true)
  }
}

// Whether NOTES.md says that one of these routes sets a partial route aside.
fn ModelChoices.set_aside(self, world: World, found: [List<Int>], amounts: [Int]) -> Bool {
  nothing_counted_improves = @counted.all(at => world.never_improves(at))
  found.any(
    totals => (not world.can_improve() and world.is_as_good(totals, amounts))
      or (nothing_counted_improves and @beats(world, totals, amounts))
  )
}

// Keeps a world's costs, but has every road leave the start. Those that reach the goal make the
// routes, and each other one makes a partial route at a side node of its own, which has a free road
// to the goal. Only those that a route sets aside are kept, so the first tries are all it takes.
test "a search is complete once a route that it found sets aside all that's left" (seed: u64) {
  var rng = random.new(seed)
  for _ in 0..10 {
    tied = tied_world(edit rng, random_kinds(edit rng))
    choices = random_choices(edit rng, tied)
    no_rules = tied.start.map(_ => Rule {})
    direct = tied.roads.first_items(4).map(road => Road { ..road, from: 0, to: 1 })
    var world = World { ..tied, rules: [no_rules, no_rules], roads: direct, to: 1 }
    met = world.reachable_totals().filter(totals => choices.are_met_by(world, totals))
    for road in tied.roads {
      if not choices.set_aside(tied, met, road.changes) { continue }
      side = world.rules.size
      world.rules.push(no_rules)
      world.roads.push(Road { ..road, from: 0, to: side })
      world.roads.push(Road { from: side, to: 1, changes: tied.start })
    }

    work = world.roads.count(road => road.from == 0)
    picked = choices.pick(world, world.reachable_totals())
    expect choices.search(world, work) == (picked, true)
    expect ModelChoices { ..choices, edge_limit: 2 }.search(world, work) == (picked, true)
  }
}

// A road whose bypasses save edges and cost more, so most partial routes only have fewer edges than
// a rival, and a trial search begins. Some have a charger, and some a loop that pays.
fn bypassed_world(edit rng: random.Rng) -> World {
  length = between(edit rng, 5, 9)
  resources: List<Resource> = [
    Resource { name: "minutes", better: :lower },
    Resource { name: "charge", better: :higher, cap: sometimes(edit rng, 2, 0, 3) },
  ]

  var roads = List<Road>()
  for from in 0..length {
    for to in from + 1..=min(from + 3, length) {
      extra = 2 * (to - from - 1)
      changes: List<Int> = [to - from + extra, (sometimes(edit rng, 6, -1, 1) else 0) - extra]
      roads.push(Road { from, to, changes })
    }
  }

  if rng.below(4) == 0 {
    roads.push(Road { from: length, to: length, changes: [1, 1] })
  }

  rules: List<List<Rule>> =
    List.filled_by(length + 1, _ => [Rule {}, Rule { cap: sometimes(edit rng, 8, 0, 3) }])
  World { resources, rules, roads, from: 0, to: length, start: [0, 0] }
}

test "whether or not a trial's routes are short enough, the answer is the model's" (seed: u64) {
  var rng = random.new(seed)
  for _ in 0..3 {
    world = bypassed_world(edit rng)
    edge_limit = between(edit rng, world.to / 2, world.to + 2)
    choices = ModelChoices { ..random_choices(edit rng, world), finish: [none, none], edge_limit }
    expect choices.search(world) == (choices.pick(world, world.reachable_totals(edge_limit)), true)
  }
}
