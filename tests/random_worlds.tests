// Draws the worlds that several tests use.
import random
import routes { Resource }
import ./worlds { Road, Rule, World }

pub fn between(edit rng: random.Rng, low: Int, high: Int) -> Int { low + rng.below(high - low + 1) }

pub fn sometimes(edit rng: random.Rng, one_in: Int, low: Int, high: Int) -> Int? {
  if rng.below(one_in) == 0 { between(edit rng, low, high) } else { none }
}

// The model needs finitely many states. So either the edges form no loops, or each resource has a
// limit, and a cap if an edge can improve it.
pub fn random_world(edit rng: random.Rng) -> World {
  has_loops = rng.below(2) == 0
  node_count = between(edit rng, 1, 7)
  var resources = List<Resource>(), start = List<Int>(), changes_of = List<(Int, Int)>()
  for at in 0..between(edit rng, 1, if has_loops { 3 } else { 4 }) {
    good = if rng.below(2) == 0 { 1 } else { -1 }
    can_gain = rng.below(2) == 0
    limit = sometimes(edit rng, if has_loops { 1 } else { 2 }, 2, 7).map(n => -n * good)
    cap = sometimes(edit rng, if has_loops and can_gain { 1 } else { 2 }, 2, 4).map(n => n * good)
    resources.push(Resource {
      name: "r{at}",
      better: if good > 0 { :higher } else { :lower },
      limit,
      cap,
    })

    start.push(between(edit rng, -2, 2))
    best_change = if can_gain { 2 * good } else { 0 }
    changes_of.push((min(best_change, -3 * good), max(best_change, -3 * good)))
  }

  var roads = List<Road>()
  for _ in 0..between(edit rng, 0, 24) {
    (a, b) = (rng.below(node_count), rng.below(node_count))
    changes = changes_of.map(((low, high)) => between(edit rng, low, high))
    if has_loops {
      roads.push(Road { from: a, to: b, changes })
    } else if a != b {
      roads.push(Road { from: min(a, b), to: max(a, b), changes })
    }
  }

  rules = List.filled_by(node_count, _ => resources.map(_ => Rule {
    low: sometimes(edit rng, 8, -5, 1),
    high: sometimes(edit rng, 8, 1, 5),
    cap: sometimes(edit rng, 6, -5, 5),
    amount: sometimes(edit rng, 2, 0, 3),
  }))

  from = if has_loops { rng.below(node_count) } else { 0 }
  World { resources, rules, roads, from, to: node_count - 1, start }
}

// What the roads do to a resource.
pub type Use = never_spent | seldom_spent | always_spent | spent_and_gained

// The roads only go forward, and many routes tie. There are no windows, since a wait can turn a
// trade-off into a beaten route in a way that no order foresees.
pub fn tied_world(edit rng: random.Rng, kinds: [Use]) -> World {
  node_count = between(edit rng, 2, 12)
  good = kinds.map(_ => if rng.below(2) == 0 { 1 } else { -1 })
  resources = List.filled_by(kinds.size, at => Resource {
    name: "r{at}",
    better: if good[at] > 0 { :higher } else { :lower },
  })

  roads = List.filled_by(3 * node_count, _ => {
    from = rng.below(node_count - 1)
    to = min(from + between(edit rng, 1, 3), node_count - 1)
    changes = List.filled_by(
      kinds.size,
      at => -good[at] * match kinds[at] {
        :never_spent => 0
        :seldom_spent => sometimes(edit rng, 4, 1, 2) else 0
        :always_spent => to - from + rng.below(2)
        :spent_and_gained => between(edit rng, -9, 9)
      },
    )

    Road { from, to, changes }
  })

  rules = List.filled_by(node_count, _ => kinds.map(kind => Rule {
    cap: if kind is :spent_and_gained { sometimes(edit rng, 6, -9, 9) } else { none },
  }))

  World { resources, rules, roads, from: 0, to: node_count - 1, start: kinds.map(_ => 0) }
}

pub fn random_kinds(edit rng: random.Rng) -> List<Use> {
  List.filled_by(between(edit rng, 1, 3), _ => Use.all[rng.below(Use.all.size)])
}
