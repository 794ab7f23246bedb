// Checks that asking for just the best route in one resource takes no more work than a search that
// has only that resource would, however many trade-offs the others make.
import random
import routes { Choices, Counted, Resource }
import ./helpers { network_for, search_within }
import ./random_worlds { between }
import ./worlds { Road, Rule, World }

// Layers of nodes, with a road from each node to each in the next layer. Nothing improves, and
// there are no limits. Often most roads are the same in the `counted` resource, so many ways tie.
fn layered_world(edit rng: random.Rng, count: Size, counted: Size) -> World {
  (layers, width) = (between(edit rng, 2, 9), between(edit rng, 1, 3))
  (least, spread) = (rng.below(2), [1, 2, 20][rng.below(3)])
  good = List.filled_by(count, _ => if rng.below(2) == 0 { 1 } else { -1 })
  resources = List.filled_by(count, at => Resource {
    name: "r{at}",
    better: if good[at] > 0 { :higher } else { :lower },
  })

  var roads = List<Road>()
  for from in 0..layers * width {
    for offset in 0..width {
      losses = List.filled_by(count, at => if at == counted {
        least + rng.below(spread)
      } else {
        1 + rng.below(100)
      })

      changes = List.filled_by(count, at => -good[at] * losses[at])
      roads.push(Road { from, to: (from / width + 1) * width + offset, changes })
    }
  }

  rules = List.filled((layers + 1) * width, resources.map(_ => Rule {}))
  World { resources, rules, roads, from: 0, to: rules.size - 1, start: good.map(_ => 0) }
}

test "just the best route takes one try of each edge at most, whatever its grain" (seed: u64) {
  var rng = random.new(seed)
  for _ in 0..5 {
    count = between(edit rng, 2, 3)
    counted = rng.below(count)
    world = layered_world(edit rng, count, counted)
    grain = [1, 5, 1000][rng.below(3)]
    choices = Choices.new([Counted { resource: world.resources[counted].name, grain }])
    best = world.trade_offs()[world.to].sorted_by(totals => world.costs(totals)[counted])[0]
    expect search_within(network_for(world), world.to, world.start, world.roads.size, choices)
        is :complete([route])
      and route.totals == best
  }
}
