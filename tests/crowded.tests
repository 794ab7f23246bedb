// Searches that have hundreds of trade-offs at a node, in three to five resources.
import random
import routes { Resource }
import ./helpers { expect_true_ledger, network_for, search_within }
import ./random_worlds { between, sometimes }
import ./worlds { Road, Rule, World }

// Which resources can improve. That decides the search's order, and what its fronts leave out.
type Gains = in_none | in_the_first | in_all

// A row of nodes, with three roads from each to the next, and a dear one back. Each road is good in
// some resources and bad in the others, so that few routes beat another.
fn crowded_world(edit rng: random.Rng, count: Size, gains: Gains, node_count: Size) -> World {
  can_gain = List.filled_by(count, at => gains is :in_all or (gains is :in_the_first and at == 0))
  good = List.filled_by(count, _ => if rng.below(2) == 0 { 1 } else { -1 })
  resources = List.filled_by(count, at => Resource {
    name: "r{at}",
    better: if good[at] > 0 { :higher } else { :lower },
    limit: -good[at] * 12 * node_count,
    cap: if can_gain[at] { good[at] * 10 } else { none },
  })

  var roads = List<Road>()
  for to in 1..node_count {
    for _ in 0..3 {
      cuts = ([0, 8 * count] + List.filled_by(count - 1, _ => rng.below(8 * count))).sorted()
      changes = List.filled_by(
        count,
        at => good[at] * (cuts[at] - cuts[at + 1] + if can_gain[at] { 3 } else { 0 }),
      )
      roads.push(Road { from: to - 1, to, changes })
    }

    roads.push(Road { from: to, to: rng.below(to), changes: good.map(sign => -sign * 20) })
  }

  rules = List.filled_by(node_count, _ => List.filled_by(count, at => Rule {
    cap: if can_gain[at] { sometimes(edit rng, 4, -20, 20) } else { none },
    amount: between(edit rng, 1, 5),
  }))

  World { resources, rules, roads, from: 0, to: node_count - 1, start: good.map(_ => 0) }
}

// Returns how many routes there were.
fn expect_all_trade_offs(world: World, gains: Gains) -> Size {
  (network, best) = (network_for(world), world.trade_offs())
  :complete(found) = network.search(0, world.to, world.start) else panic("there's no work limit")
  expect found.map(route => route.totals) == best[world.to]
  for route in found { expect_true_ledger(world, route) }

  // If nothing improves, then edges are only tried from unbeaten partial routes that may help.
  if gains is :in_none {
    work = world.useful_work(best)
    expect search_within(network, world.to, world.start, work) is :complete(_)
  }

  found.size
}

test "hundreds of trade-offs are all found, in order" {
  set_time_limit(120s)
  var rng = random.new(each(1, 2))
  (count, gains) = (each(3..=5), each(Gains.all))
  world = crowded_world(edit rng, count, gains, node_count: if count == 3 { 12 } else { 7 })
  expect expect_all_trade_offs(world, gains) >= 200
}

test "a shorter crowded search agrees with the model, for any seed" (seed: u64, gains: Gains) {
  var rng = random.new(seed)
  count = between(edit rng, 3, 5)
  _ = expect_all_trade_offs(crowded_world(edit rng, count, gains, node_count: 5), gains)
}
