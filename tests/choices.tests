// Checks what a caller can choose at the goal, by example.
import routes { Choices, Finish, Network, Resource }

const resources = [
  Resource { name: "minutes", better: :lower },
  Resource { name: "cents", better: :lower },
  Resource { name: "charge", better: :higher, limit: 0, cap: 100 },
]

type Answer = complete(List<List<Int>>) | incomplete(List<List<Int>>)

fn answer(network: Network, choices: Choices, work_limit: Size? = none) -> Answer {
  match network.search(0, 1, [0, 0, 100], work_limit, choices) {
    :complete(found) => :complete(found.map(route => route.totals))
    :incomplete(found) => :incomplete(found.map(route => route.totals))
  }
}

fn network_of(edges: [(Int, Int, List<Int>)]) -> Network {
  var network = Network.new(resources, 43)
  for (from, to, changes) in edges { network.add_edge(from, to, changes) }
  network
}

fn direct_roads(roads: [List<Int>]) -> Network { network_of(roads.map(changes => (0, 1, changes))) }

fn four_roads() -> Network {
  direct_roads([[10, 50, -60], [10, 50, -40], [20, 10, -70], [30, 60, -5]])
}

// The way to the charger and back makes this change in each direction.
fn charger_past_the_goal(detour: [Int]) -> Network {
  var network = network_of([(0, 1, [5, 0, -60]), (1, 2, detour), (2, 1, detour)])
  network.set_refill(2, "charge", cap: 100)
  network
}

fn at_worst(resource: Str, worst: Int) -> List<Finish> { [Finish { resource, worst }] }

test "with no choices, every resource counts" {
  expect answer(four_roads(), Choices.new())
    == :complete([[10, 50, 60], [20, 10, 30], [30, 60, 95]])
}

test "a finish is inclusive, whichever way its resource is better" {
  expect answer(four_roads(), Choices.new(finish: at_worst("minutes", 20)))
    == :complete([[10, 50, 60], [20, 10, 30]])
  expect answer(four_roads(), Choices.new(finish: at_worst("charge", 60)))
    == :complete([[10, 50, 60], [30, 60, 95]])
}

test "a route that misses the finish sets nothing aside" {
  network = network_of([(0, 1, [5, 5, -60]), (0, 2, [6, 6, -60]), (2, 1, [1, 1, 0])])
  choices = Choices.new(finish: at_worst("charge", 50))
  expect answer(network, choices, work_limit: 2) == :incomplete([])
  expect answer(network, choices) == :complete([])
}

// A loop that pays holds the search at its start, so only the scout gets any further.
test "a route that misses the finish doesn't end the hunt for a first route" {
  var network = charger_past_the_goal([2, 0, -10])
  network.add_edge(0, 0, [0, -1, 0])
  expect answer(network, Choices.new(finish: at_worst("charge", 50)), work_limit: 100)
    is :incomplete([[9, _, 90]])
}

test "a bad finish is refused" {
  expect answer(four_roads(), Choices.new(finish: at_worst("fuel", 1))) fails :unknown_resource(
    "fuel"
  )
  expect Choices.new(
    finish: at_worst("charge", 1) + at_worst("cents", 1) + at_worst("charge", 2)
  ) fails :repeated_finish("charge")
}
