// Compares searches that make random choices with a model, which picks from every total that a
// route can reach the goal with.
import random
import routes { Choices, Finish }
import ./worlds { World, between, random_world, sometimes }

// `finish` is indexed by resource.
data Wishes { finish: List<Int?> }

fn random_wishes(edit rng: random.Rng, world: World) -> Wishes {
  Wishes { finish: world.resources.map(_ => sometimes(edit rng, 3, -4, 4)) }
}

fn Wishes.choices(self, world: World) -> Choices {
  var finish = List<Finish>()
  for at, resource in world.resources {
    if @finish[at] is some(worst) { finish.push(Finish { resource: resource.name, worst }) }
  }

  Choices.new(finish: finish)
}

fn Wishes.are_met_by(self, world: World, totals: [Int]) -> Bool {
  worst = world.costs(List.filled_by(totals.size, at => @finish[at] else totals[at]))
  every at, cost in world.costs(totals) { cost <= worst[at] }
}

fn Wishes.pick(self, world: World, all: [List<Int>]) -> List<List<Int>> {
  world.unbeaten(all.filter(totals => @are_met_by(world, totals)))
}

// Returns the routes' totals, and whether the search was complete.
fn Wishes.search(self, world: World, work_limit: Size? = none) -> (List<List<Int>>, Bool) {
  outcome = world.network().search(world.from, world.to, world.start, work_limit, @choices(world))
  :complete(found) | :incomplete(found) = outcome
  for route in found { world.expect_true_ledger(route) }
  (found.map(route => route.totals), outcome is :complete(_))
}

test "a search returns just what the model picks, with true ledgers" (seed: u64) {
  var rng = random.new(seed)
  for _ in 0..10 {
    world = random_world(edit rng)
    wishes = random_wishes(edit rng, world)
    expect wishes.search(world) == (wishes.pick(world, world.reachable_totals()), true)
  }
}

// So a higher limit is never worse, and a shortened search picks as a complete one does.
test "one more unit of work adds at most one route to pick from" (seed: u64) {
  var rng = random.new(seed)
  for _ in 0..4 {
    world = random_world(edit rng)
    wishes = random_wishes(edit rng, world)
    var known = wishes.pick(world, World { ..world, roads: [] }.reachable_totals())
    expect wishes.search(world, 0).0 == known
    for work_limit in 1..=100 {
      (totals, is_complete) = wishes.search(world, work_limit)
      added = totals.filter(each => not known.has(each))
      expect added.size <= 1 and totals == wishes.pick(world, known + added)
      if is_complete {
        expect totals == wishes.pick(world, world.reachable_totals())
        break
      }

      known = totals
    }
  }
}
