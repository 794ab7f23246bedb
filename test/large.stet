// Runs the built package at sizes where recursion or quadratic work would show.
import routes { Choices, Counted, Finish, Network, Resource }
import /bench/grids { cents, minutes }
import ./checks { check }

const resources: List<Resource> = [minutes, cents]
const million = 1_000_000

fn check_long_road() {
  var network = Network.new(resources, million + 1)
  for node in 0..million { network.add_edge(node, node + 1, [2, -1]) }
  :complete([route]) = network.search(0, million, [0, 0]) else panic("a road has one route")
  check(route.totals == [2 * million, -million], "the long road's totals")
  check(route.ledger().size == million + 1, "the long road's ledger")

  network.add_edge(1, 0, [2, 0])
  _ = network.search(0, million, [0, 0]) catch :needs_work_limit(_) { return }
  panic("a loop that pays went unnoticed")
}

// No route beats any other, so all 2^18 of them have to be returned.
fn check_ladder() {
  var network = Network.new(resources, 19)
  for rung in 0..18 {
    network.add_edge(rung, rung + 1, [1 << rung, 0])
    network.add_edge(rung, rung + 1, [0, 1 << rung])
  }

  :complete(found) = network.search(0, 18, [0, 0]) else panic("there's no work limit")
  check(found.size == 1 << 18, "the number of the ladder's routes")
  for at, route in found {
    check(route.totals == [at, found.size - 1 - at], "a ladder route")
  }

  choices = Choices.new([Counted { resource: "cents" }, Counted { resource: "minutes" }])
  :complete(turned) = network.search(0, 18, [0, 0], choices: choices) else panic("it has no limit")
  check(
    turned.map(route => route.totals) == found.map(route => route.totals).reversed(),
    "the ladder's routes, cents first",
  )
}

fn check_paying_loop() {
  var network = Network.new(resources, 1)
  network.add_edge(0, 0, [1, -1])
  :incomplete(found) = network.search(0, 0, [0, 0], work_limit: million) else panic("it never ends")
  check(found.size == million + 1 and found[million].totals == [million, -million], "the laps")

  // Each grain of minutes has one route, which is its last lap, since cents count exactly.
  counting: List<Counted> = [
    Counted { resource: "cents" },
    Counted { resource: "minutes", grain: 2 },
  ]
  choices = Choices.new(counting, [Finish { resource: "cents", worst: -1 }])
  :incomplete(picked) = network.search(0, 0, [0, 0], million, choices) else panic("it never ends")
  check(picked.size == million / 2, "the number of laps that were picked")
  for at, route in picked {
    check(route.totals == [million - 2 * at, 2 * at - million], "a lap that was picked")
  }
}

// A loop that pays and takes no time holds the search at its start, so only the scout gets
// anywhere.
fn check_first_route() {
  var network = Network.new(resources, million + 1)
  network.add_edge(0, 0, [0, -1])
  for node in 0..million { network.add_edge(node, node + 1, [1, 0]) }
  :incomplete([route]) =
    network.search(0, million, [0, 0], 3 * million) else panic("it's easy to find")
  check(route.totals[0] == million and route.ledger().size > million, "the first route")

  network.set_window(2, "cents", high: -million * million)
  check(network.search(0, million, [0, 0], million) is :incomplete([]), "a road that takes laps")
  network.set_window(2, "minutes", high: 0)
  check(network.search(0, million, [0, 0], 0) is :complete([]), "a road that's closed")
}

fn check_edge_limit() {
  var road = Network.new(resources, million + 1)
  for node in 0..million { road.add_edge(node, node + 1, [2, -1]) }
  :complete([route]) = road.search(0, million, [0, 0], choices: Choices.new(edge_limit: million))
    else panic("it's just short enough")
  check(route.edges().size == million, "the edges of a road that's just short enough")
  too_few = Choices.new(edge_limit: million - 1)
  check(road.search(0, million, [0, 0], 0, too_few) is :complete([]), "a road that's too long")

  var ring = Network.new(resources, 1)
  ring.add_edge(0, 0, [1, -1])
  :complete(found) = ring.search(0, 0, [0, 0], choices: Choices.new(edge_limit: million))
    else panic("there's no work limit")
  check(found.size == million + 1 and found[million].edges().size == million, "the laps allowed")
}

fn main() {
  check_long_road()
  check_ladder()
  check_paying_loop()
  check_first_route()
  check_edge_limit()
}
