// Checks what a caller can choose at the goal, by example.
import routes { Choices, Counted, Finish, Network, Resource }
import /bench/grids { cents, charge, minutes, time_and_money }
import ./helpers { answer, network_of, with_ladder }

fn direct_roads(roads: [List<Int>]) -> Network { network_of(roads.map(changes => (0, 1, changes))) }

fn four_roads() -> Network {
  direct_roads([[10, 50, -60], [10, 50, -40], [20, 10, -70], [30, 60, -5]])
}

// The way to the charger and back makes this change in each direction.
fn charger_past_the_goal(detour: [Int]) -> Network {
  var network = network_of([(0, 1, [5, 0, -60]), (1, 2, detour), (2, 1, detour)])
  network.set_refill(2, "charge", cap: 100)
  network
}

fn at_worst(resource: Str, worst: Int) -> List<Finish> { [Finish { resource, worst }] }

fn counting(names: [Str], grain: Int = 1) -> List<Counted> {
  names.map(resource => Counted { resource, grain })
}

test "with no choices, every resource counts" {
  expect answer(four_roads(), Choices.new())
    == :complete([[10, 50, 60], [20, 10, 30], [30, 60, 95]])
}

test "only what counts makes a trade-off, and routes come in the order that it's listed" {
  expect answer(four_roads(), Choices.new(time_and_money))
    == :complete([[10, 50, 60], [20, 10, 30]])
  expect answer(four_roads(), Choices.new(counting(["cents", "minutes"])))
    == :complete([[20, 10, 30], [10, 50, 60]])
}

test "a resource that doesn't count still has its limit" {
  network = network_of([(0, 2, [1, 1, -90]), (0, 2, [5, 5, -10]), (2, 1, [1, 1, -50])])
  expect answer(network, Choices.new(time_and_money)) == :complete([[6, 6, 40]])
}

test "a partial route that's worse for now goes on if what counts can improve" {
  network =
    network_of([(0, 1, [5, 5, 0]), (0, 2, [6, 6, 0]), (2, 3, [1, 1, 0]), (3, 1, [1, -7, 0])])
  expect answer(network, Choices.new(counting(["cents"]))) == :complete([[8, 0, 100]])
}

test "a detour for what doesn't count is only taken if it's free" {
  choices = Choices.new(counting(["minutes"]))
  expect answer(charger_past_the_goal([2, 0, -10]), choices) == :complete([[5, 0, 40]])
  expect answer(charger_past_the_goal([0, 0, 0]), choices) == :complete([[5, 0, 100]])
}

test "when one resource counts, the others settle its ties, even those that a wait makes" {
  var network =
    network_of([(0, 2, [5, 9, -1]), (0, 2, [8, 2, -9]), (0, 2, [8, 2, -4]), (2, 1, [1, 1, -1])])
  expect answer(network, Choices.new(counting(["minutes"]))) == :complete([[6, 10, 98]])
  expect answer(network, Choices.new(counting(["charge"], grain: 50))) == :complete([[6, 10, 98]])
  network.set_window(2, "minutes", low: 8)
  expect answer(network, Choices.new(counting(["minutes"]))) == :complete([[9, 3, 95]])
}

test "a grain hides small differences, but the finish and the totals stay exact" {
  network =
    direct_roads([[101, 5000, 0], [104, 2000, 0], [105, 1990, 0], [106, 1950, 0], [131, 1900, 0]])
  coarsely = counting(["minutes"], grain: 5) + counting(["cents"], grain: 100)
  expect answer(network, Choices.new(coarsely)) == :complete([[104, 2000, 100], [131, 1900, 100]])
  expect answer(network, Choices.new(coarsely, at_worst("minutes", 103)))
    == :complete([[101, 5000, 100]])
}

test "rounding goes toward the worse side, for negative amounts too" {
  network = direct_roads([[0, -10, -11], [0, -19, -20], [0, -9, -10]])
  expect answer(network, Choices.new(counting(["cents", "charge"], grain: 10)))
    == :complete([[0, -19, 80], [0, -9, 90]])
}

test "rounding past either end of an Int doesn't fail" {
  (least, most) = (Int.min_value(), Int.max_value())
  choices = Choices.new(counting(["minutes"], grain: 10) + counting(["cents"]))
  expect answer(direct_roads([[most, 0, 0], [most - 1, 5, 0]]), choices)
    == :complete([[most, 0, 100]])

  var network = Network.new([Resource { ..minutes, better: :higher }, cents, charge], 2)
  network.add_edge(0, 1, [least, 0, 0])
  network.add_edge(0, 1, [least + 1, 5, 0])
  expect answer(network, choices) == :complete([[least, 0, 100]])
}

test "a finish can bring back a route that's beaten in what counts, or leave none" {
  expect answer(four_roads(), Choices.new(time_and_money, at_worst("charge", 60)))
    == :complete([[10, 50, 60]])
  expect answer(four_roads(), Choices.new(time_and_money, at_worst("charge", 61)))
    == :complete([[30, 60, 95]])
  expect answer(four_roads(), Choices.new(time_and_money, at_worst("charge", 101))) == :complete([])
}

test "a route may pass the goal to meet the finish, which is judged after the goal's refill" {
  var network = charger_past_the_goal([2, 0, -10])
  choices = Choices.new(counting(["minutes"]), at_worst("charge", 50))
  expect network.search(0, 1, [0, 0, 100], choices: choices) is :complete([route])
    and route.totals == [9, 0, 90]
    and route.nodes() == [0, 1, 2, 1]
  expect answer(network, choices, work_limit: 1) == :incomplete([])
  expect network.search(1, 1, [0, 0, 40], choices: choices) is :complete([lap])
    and lap.totals == [4, 0, 90]

  network.set_refill(1, "charge", cap: 50)
  expect answer(network, choices) == :complete([[5, 0, 50]])
}

test "choices don't change whether a search needs a work limit" {
  network = network_of([(0, 1, [5, 0, 0]), (1, 1, [1, -1, 0])])
  expect answer(
    network,
    Choices.new(counting(["minutes"]), at_worst("minutes", 5)),
  ) fails :needs_work_limit("cents")
}

test "a finish is inclusive, whichever way its resource is better" {
  expect answer(four_roads(), Choices.new(finish: at_worst("minutes", 20)))
    == :complete([[10, 50, 60], [20, 10, 30]])
  expect answer(four_roads(), Choices.new(finish: at_worst("charge", 60)))
    == :complete([[10, 50, 60], [30, 60, 95]])
}

test "a partial route that's beaten in what counts is set aside, though charge can improve" {
  var network =
    with_ladder(network_of([(0, 1, [5, 5, -50]), (0, 2, [5, 6, 0]), (42, 1, [0, 0, 0])]))
  network.set_refill(2, "charge", cap: 100)
  expect answer(network, Choices.new(time_and_money), work_limit: 2) == :complete([[5, 5, 50]])
}

test "a route sets aside one that's faster by less than a grain, and dearer" {
  network = with_ladder(network_of([(0, 1, [9, 5, 0]), (0, 2, [1, 6, 0]), (42, 1, [0, 0, 0])]))
  choices = Choices.new(counting(["minutes"], grain: 10) + counting(["cents"]))
  expect answer(network, choices, work_limit: 2) == :complete([[9, 5, 100]])
}

test "a partial route that only ties in what counts goes on, since it may be better exactly" {
  network = network_of([(0, 1, [1, 9, 0]), (0, 2, [1, 1, 0]), (2, 1, [0, 1, 0])])
  choices = Choices.new(counting(["minutes", "cents"], grain: 10))
  expect answer(network, choices) == :complete([[1, 2, 100]])
}

test "a search goes by what counts, and not by a resource that comes first in the network" {
  network =
    with_ladder(network_of([(0, 2, [0, 9, 0]), (0, 41, [1 << 50, 0, 0]), (42, 1, [0, 0, 0])]))
  expect answer(network, Choices.new(counting(["cents"])), work_limit: 20)
    == :complete([[(1 << 50) + (1 << 39), 0, 100]])
}

test "a route that meets the finish still sets others aside, beside one that misses it" {
  network = with_ladder(network_of([
    (0, 1, [5, 5, 0]),
    (0, 1, [6, 0, 0]),
    (0, 2, [7, 5, 0]),
    (42, 1, [0, 0, 0]),
  ]))
  expect answer(network, Choices.new(finish: at_worst("minutes", 5)), work_limit: 3)
    == :complete([[5, 5, 100]])
}

test "a route that misses the finish sets nothing aside" {
  network = network_of([(0, 1, [5, 5, -60]), (0, 2, [6, 6, -10]), (2, 1, [1, 1, 0])])
  choices = Choices.new(time_and_money, at_worst("charge", 50))
  expect answer(network, choices, work_limit: 2) == :incomplete([])
  expect answer(network, choices) == :complete([[7, 7, 90]])
}

test "it takes no work to learn that every route misses the finish" {
  network = network_of([(0, 1, [5, 5, -60]), (0, 2, [6, 6, -60]), (2, 1, [1, 1, 0])])
  expect answer(network, Choices.new(finish: at_worst("charge", 50)), each(0, none))
    == :complete([])
}

// A loop that pays holds the search at its start, so only the scout gets any further.
test "a route that misses the finish doesn't end the hunt for a first route" {
  var network = charger_past_the_goal([2, 0, -10])
  network.add_edge(0, 0, [0, -1, 0])
  expect answer(network, Choices.new(finish: at_worst("charge", 50)), work_limit: 100)
    is :incomplete([[9, _, 90]])
}

test "each mistake is refused by name, and choices last for one search" {
  network = four_roads()
  expect Choices.new(counting([])) fails :nothing_counts
  expect answer(network, Choices.new(counting(["fuel"]))) fails :unknown_resource("fuel")
  expect Choices.new(counting(["minutes", "cents", "minutes"])) fails :counted_twice("minutes")
  expect Choices.new(counting(["cents"], grain: each(0, -5))) fails :grain_below_one("cents")
  expect answer(network, Choices.new(finish: at_worst("fuel", 1))) fails :unknown_resource("fuel")
  expect Choices.new(
    finish: at_worst("charge", 1) + at_worst("cents", 1) + at_worst("charge", 2)
  ) fails :repeated_finish("charge")

  expect answer(network, Choices.new(counting(["cents"]))) == :complete([[20, 10, 30]])
  expect network.search(0, 1, [0, 0, 100]) is :complete(found)
    and found.map(route => route.totals) == [[10, 50, 60], [20, 10, 30], [30, 60, 95]]
}
