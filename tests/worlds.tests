// A plain model of a network and a request, which the tests share. It uses the package's records,
// and calls none of its code.
import routes { Entry, Resource }

pub data Road { from: Size, to: Size, changes: List<Int> }

// What a node does to one resource.
pub data Rule { low: Int? = none, high: Int? = none, cap: Int? = none, amount: Int? = none }

pub data World {
  resources: List<Resource>,
  // Indexed by node, and then by resource.
  rules: List<List<Rule>>,
  roads: List<Road>,
  from: Size,
  to: Size,
  start: List<Int>,
}

// Moves an amount one unit at a time, so that it shares no arithmetic with the package.
fn model_entry(resource: Resource, rule: Rule, before: Int, change: Int) -> Entry? {
  good = if resource.better is :higher { 1 } else { -1 }

  var amount = before, spilled = 0
  for _ in 0..change.abs() {
    if change.sign() == good and amount == resource.cap {
      spilled += good
    } else {
      amount += change.sign()
    }
  }

  arrival = amount
  while (good < 0 and amount < (rule.low else amount))
      or (good > 0 and amount > (rule.high else amount)) {
    amount -= good
  }

  ready = amount
  if ready < (rule.low else ready) or ready > (rule.high else ready) { return none }
  if rule.cap is some(cap) {
    while amount * good < cap * good
        and amount != resource.cap
        and (amount - ready).abs() != rule.amount {
      amount += good
    }
  }

  if resource.limit is some(limit) and [arrival, ready, amount].any(n => n * good < limit * good) {
    return none
  }

  Entry {
    before,
    change,
    spilled,
    arrival,
    waited: ready - arrival,
    refilled: amount - ready,
    after: amount,
  }
}

pub fn World.entries(self, node: Size, before: [Int], changes: [Int]) -> List<Entry>? {
  var entries = List<Entry>()
  for at, resource in @resources {
    entries.push(try model_entry(resource, @rules[node][at], before[at], changes[at]))
  }

  entries
}

// Returns all the totals that a route can reach the goal with. A state is a node, the amounts
// there, and how many more edges the route may take.
pub fn World.reachable_totals(self, edge_limit: Int? = none) -> List<List<Int>> {
  var seen = Set<(Size, List<Int>, Int?)>(), pending = List<(Size, List<Int>, Int?)>()
  if @entries(@from, @start, @start.map(_ => 0)) is some(entries) {
    pending.push((@from, entries.map(entry => entry.after), edge_limit))
  }

  while pending.pop() is some((node, amounts, spare)) {
    if not seen.add((node, amounts, spare)) or spare == 0 { continue }
    for road in @roads {
      if road.from == node and @entries(road.to, amounts, road.changes) is some(entries) {
        pending.push((road.to, entries.map(entry => entry.after), spare.map(n => n - 1)))
      }
    }
  }

  seen.keys().filter(state => state.0 == @to).map(state => state.1)
}

// Turns totals into numbers that are all better when they're lower.
pub fn World.costs(self, totals: [Int]) -> List<i128> {
  List.filled_by(totals.size, at => if @resources[at].better is :lower {
    i128(totals[at])
  } else {
    -i128(totals[at])
  })
}

pub fn World.unbeaten(self, all: [List<Int>]) -> List<List<Int>> {
  var best = List<List<Int>>()
  costs = all.map(totals => @costs(totals))
  for at, own in costs {
    if not costs.any(other => other != own and every i in 0..own.size { other[i] <= own[i] }) {
      best.push_unique(all[at])
    }
  }

  best.sorted_by(totals => @costs(totals))
}

pub fn World.is_as_good(self, a: [Int], b: [Int]) -> Bool {
  every at, resource in @resources {
    if resource.better is :lower { a[at] <= b[at] } else { a[at] >= b[at] }
  }
}

// Returns the unbeaten amounts at each node. This is for worlds with too many states to visit. It
// drops a beaten state as the spec allows, but has no index and no steering.
pub fn World.trade_offs(self) -> List<List<List<Int>>> {
  var best = List.filled(@rules.size, List<List<Int>>()), pending = Deque<(Size, List<Int>)>()
  if @entries(@from, @start, @start.map(_ => 0)) is some(entries) {
    pending.push_back((@from, entries.map(entry => entry.after)))
  }

  while pending.pop_front() is some((node, amounts)) {
    if best[node].any(rival => @is_as_good(rival, amounts)) { continue }
    best[node].retain(rival => not @is_as_good(amounts, rival))
    best[node].push(amounts)
    for road in @roads {
      if road.from == node and @entries(road.to, amounts, road.changes) is some(entries) {
        pending.push_back((road.to, entries.map(entry => entry.after)))
      }
    }
  }

  best.map(all => all.sorted_by(totals => @costs(totals)))
}

// Whether NOTES.md lets a search go on from a partial route, once it has found these totals.
pub fn World.may_help(self, node: Size, amounts: [Int], found: [List<Int>]) -> Bool {
  @leads_to_goal(node) and (@can_improve() or not found.any(totals => @is_as_good(totals, amounts)))
}

// Whether it still may help after losing the least of each resource that any way to the goal does.
pub fn World.may_help_on_arrival(self, node: Size, amounts: [Int], found: [List<Int>]) -> Bool {
  if not @may_help(node, amounts, found) { return false }
  if @can_improve() or node == @to { return true }
  var hope = @costs(amounts)
  for at in 0..hope.size {
    hope[at] += @least_losses(@roads, at)[node][@to] else panic("it leads to the goal")
  }

  not found.any(totals => every at, cost in @costs(totals) { cost <= hope[at] })
}

pub fn World.can_improve(self) -> Bool {
  any at in 0..@resources.size { not @never_improves(at) }
}

pub fn World.leads_to_goal(self, node: Size) -> Bool {
  var reached: List<Size> = [node]
  for _ in @rules {
    for road in @roads {
      if reached.has(road.from) { reached.push_unique(road.to) }
    }
  }

  reached.has(@to)
}

// Whether a route with this amount could go on to the goal and end no worse than `worst`, if there
// were no other resource.
pub fn World.can_arrive(self, node: Size, at: Size, amount: Int, worst: Int? = none) -> Bool {
  var seen = Set<(Size, Int)>(), pending: List<(Size, Int)> = [(node, amount)]
  resource = @resources[at]
  while pending.pop() is some((here, held)) {
    if not seen.add((here, held)) { continue }
    last = worst else held
    if here == @to and (if resource.better is :lower { held <= last } else { held >= last }) {
      return true
    }

    for road in @roads {
      if road.from == here
          and model_entry(resource, @rules[road.to][at], held, road.changes[at]) is some(entry) {
        pending.push((road.to, entry.after))
      }
    }
  }

  false
}

// Counts one try of each edge from each of the `trade_offs` that may help at the goal.
pub fn World.useful_work(self, best: [List<List<Int>>]) -> Size {
  useful = List.filled_by(
    best.size,
    node => best[node].count(amounts => @may_help(node, amounts, best[@to])),
  )
  @roads.sum(road => useful[road.from])
}

// Names each resource for which README.md says that a search needs a work limit.
pub fn World.endless_gains(self) -> List<Text> {
  var names = List<Text>()
  for at, resource in @resources {
    if resource.cap is not none { continue }
    from_start = @least_losses(@roads, at)[@from]
    laps = @least_losses(@roads.filter(road => not @is_rationed(road)), at)
    if any node in 0..@rules.size {
      (node == @from or from_start[node] is not none) and (laps[node][node] else 0) < 0
    } {
      names.push(resource.name)
    }
  }

  names
}

fn World.is_rationed(self, road: Road) -> Bool {
  any at, resource in @resources {
    resource.limit is not none and @loss(road, at) > 0 and @never_improves(at)
  }
}

pub fn World.never_improves(self, at: Size) -> Bool {
  not @edge_improves(at) and @rules.all(rules => rules[at].cap is none)
}

pub fn World.edge_improves(self, at: Size) -> Bool { @roads.any(road => @loss(road, at) < 0) }

fn World.loss(self, road: Road, at: Size) -> i128 {
  i128(road.changes[at]) * if @resources[at].better is :lower { 1 } else { -1 }
}

// Floyd-Warshall. A node's loss on the way back to itself is negative if it's on a gaining loop.
fn World.least_losses(self, roads: [Road], at: Size) -> List<List<i128?>> {
  nodes = @rules.size
  var least = List.filled(nodes, List<i128?>.filled(nodes, none))
  for road in roads { lower_to(edit least[road.from][road.to], @loss(road, at)) }
  for via in 0..nodes {
    for from in 0..nodes {
      for to in 0..nodes {
        total = (least[from][via] else continue) + (least[via][to] else continue)
        lower_to(edit least[from][to], total)
      }
    }
  }

  least
}

fn lower_to(edit least: i128?, loss: i128) { least = min(least else loss, loss) }
