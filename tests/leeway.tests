// Checks that a search spends no work on a partial route that one resource is sure to stop, by a
// limit, a window or the finish anywhere on the way ahead.
import random
import routes { Choices, Finish, Network, Resource }
import ./helpers { finish_for, network_for, network_of, search_within }
import ./random_worlds { Use, between, random_kinds, random_world, sometimes, tied_world }
import ./worlds { Road, Rule, World }

// `finish` is indexed by resource.
data Request { world: World, finish: List<Int?> }

fn Request.choices(self) -> Choices { Choices.new(finish: finish_for(@world, @finish)) }

// Whether only refills improve a resource, and too few for a search to lose track of them. Around a
// loop, a small refill would be like many.
fn has_few_refills(world: World, at: Size) -> Bool {
  refills = world.rules.map(rules => rules[at]).filter(rule => rule.cap is not none)
  goes_forward = world.roads.all(road => road.from < road.to)
  not world.edge_improves(at)
    and refills.size <= 2
    and (goes_forward or refills.all(rule => rule.amount is none))
}

// Whether NOTES.md says that a search sets this partial route aside.
fn Request.is_hopeless(self, node: Size, amounts: [Int]) -> Bool {
  any at, amount in amounts {
    has_few_refills(@world, at) and not @world.can_arrive(node, at, amount, @finish[at])
  }
}

// Returns whether the start was hopeless, though edges lead from it to the goal.
fn expect_no_work_if_hopeless(edit rng: random.Rng) -> Bool {
  world = random_world(edit rng)
  request = Request { world, finish: world.resources.map(_ => sometimes(edit rng, 3, -4, 4)) }
  first = world.entries(world.from, world.start, world.start.map(_ => 0)) else return false
  if not request.is_hopeless(world.from, first.map(entry => entry.after)) { return false }
  expect network_for(world).search(world.from, world.to, world.start, 0, request.choices())
    is :complete([])
  world.leads_to_goal(world.from)
}

test "it takes no work to learn that one resource rules out every route" (seed: u64) {
  var rng = random.new(seed)
  for _ in 0..20 { _ = expect_no_work_if_hopeless(edit rng) }
}

test "many of the random starts are hopeless" {
  var rng = random.new(1), hopeless = 0
  for _ in 0..2000 {
    if expect_no_work_if_hopeless(edit rng) { hopeless += 1 }
  }

  expect hopeless >= 150
}

// Each resource may have a limit, a finish and windows that close, at about what a route spends.
fn tight_request(edit rng: random.Rng) -> Request {
  var kinds = random_kinds(edit rng) + [Use.always_spent]
  rng.shuffle(edit kinds)
  var world = tied_world(edit rng, kinds), finish = List<Int?>()
  for at, kind in kinds {
    bad = if world.resources[at].better is :lower { 1 } else { -1 }
    pace = if kind is :always_spent { 1 } else { 0 }
    far = pace * world.to
    world.resources[at].limit = sometimes(edit rng, 3, far, far + 3).map(n => n * bad)
    finish.push(sometimes(edit rng, 3, far, far + 3).map(n => n * bad))
    for node, edit rules in world.rules {
      closes = sometimes(edit rng, 8, pace * node, pace * node + 2).map(n => n * bad)
      if bad > 0 { rules[at].high = closes } else { rules[at].low = closes }
    }
  }

  Request { world, finish }
}

test "no edge is tried from a partial route that one resource is sure to stop" (seed: u64) {
  var rng = random.new(seed)
  for _ in 0..5 {
    request = tight_request(edit rng)
    world = request.world
    best = world.trade_offs()
    work = world.roads.sum(
      road => best[road.from].count(amounts => not request.is_hopeless(road.from, amounts))
    )
    expect search_within(network_for(world), world.to, world.start, work, request.choices())
      is :complete(_)
  }
}

// A town of two-way streets and any number of chargers, with one road out to the goal. Returns
// whether even a full battery is too little for that road.
fn expect_no_work_if_out_of_range(edit rng: random.Rng) -> Bool {
  (town, legs) = (between(edit rng, 1, 12), between(edit rng, 1, 4))
  good = if rng.below(2) == 0 { 1 } else { -1 }
  charge = Resource {
    name: "charge",
    better: if good > 0 { :higher } else { :lower },
    limit: 0,
    cap: sometimes(edit rng, 2, 10, 10).map(n => n * good),
  }

  var roads = List<Road>()
  for to in 1..town + legs {
    from = if to < town { rng.below(to) } else { to - 1 }
    changes: List<Int> = [-good * rng.below(if to < town { 4 } else { 12 })]
    roads.push(Road { from, to, changes })
    if to < town { roads.push(Road { from: to, to: from, changes }) }
  }

  rules: List<List<Rule>> = List.filled_by(town + legs, _ => [
    Rule {
      cap: sometimes(edit rng, 3, 5, 10).map(n => n * good),
      amount: sometimes(edit rng, 2, 0, 5),
    },
  ])

  to = town + legs - 1
  world = World { resources: [charge], rules, roads, from: 0, to, start: [10 * good] }
  if world.can_arrive(town - 1, 0, 10 * good) { return false }
  expect network_for(world).search(0, to, world.start, work_limit: 0) is :complete([])
  true
}

test "it takes no work to learn that the only way in is beyond the battery's range" (seed: u64) {
  var rng = random.new(seed)
  for _ in 0..20 { _ = expect_no_work_if_out_of_range(edit rng) }
}

test "many of the roads out of town are beyond the range, and many aren't" {
  var rng = random.new(1), beyond = 0
  for _ in 0..1000 {
    if expect_no_work_if_out_of_range(edit rng) { beyond += 1 }
  }

  expect 300 <= beyond <= 700
}

// Working out exactly what will do at node 1 would take 2^60 laps.
test "preparing a search doesn't follow a loop that gains a little on each lap" {
  var network = Network.new([Resource { name: "charge", better: :higher, limit: 0 }], 3)
  network.add_edge(0, 1, [-1])
  network.add_edge(1, 2, [-(1 << 60)])
  if each(true, false) {
    network.add_edge(1, 1, [1])
  } else {
    network.add_edge(1, 1, [0])
    network.set_refill(1, "charge", cap: 1 << 60, amount: 1)
  }

  expect network.search(0, 2, [1], work_limit: 10) is :incomplete([])
  expect network.search(0, 2, [0], work_limit: 0) is :complete([])
}

test "a partial route goes on if a refill or a refund is just enough to save it" {
  var network = network_of([], node_count: 3), refunded = copy network
  refunded.add_edge(0, 2, [0, 9, 0])
  refunded.add_edge(2, 1, [1, -4, 0])
  choices = Choices.new(finish: [Finish { resource: "cents", worst: 5 }])
  expect refunded.search(0, 1, [0, 0, 100], choices: choices) is :complete([cheap])
    and cheap.totals == [1, 5, 100]

  network.add_edge(0, 2, [10, 0, -60])
  network.add_edge(2, 1, [10, 0, -60])
  network.set_refill(2, "charge", cap: 100, amount: 20)
  expect network.search(0, 1, [0, 0, 100]) is :complete([route]) and route.totals == [20, 0, 0]
  network.set_refill(2, "charge", cap: 100, amount: 19)
  expect network.search(0, 1, [0, 0, 100]) is :complete([])
}
