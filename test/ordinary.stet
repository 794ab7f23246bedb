// Runs ordinary searches of the benchmark's grids through the built package. Each has to be quick.
import routes { Choices, Counted, Finish, Network, Resource }
import /bench/grids { cents, charge, grid, minutes, time_and_money }
import ./checks { check }

const corner = 89_999

fn start_of(network: Network) -> List<Int> { network.resources.map(each => each.cap else 0) }

// Returns the totals from node 0.
fn totals_within(time: Duration, network: Network, to: Int, choices: Choices) -> List<List<Int>> {
  began = Clock.monotonic()
  :complete(found) =
    network.search(0, to, start_of(network), none, choices) else panic("there's no work limit")
  check(Clock.monotonic() - began < time, "a search takes under {time}")
  found.map(route => route.totals)
}

// This tries a work limit first, so that a search that has become slow fails in seconds, and
// doesn't fill the memory.
fn totals(network: Network, to: Int, choices: Choices = Choices.new()) -> List<List<Int>> {
  outcome = network.search(0, to, start_of(network), 3_000_000, choices)
  check(outcome is :complete(_), "a search takes few tries")
  totals_within(10s, network, to, choices)
}

fn at_worst(resource: Str, worst: Int) -> Choices {
  Choices.new(finish: [Finish { resource, worst }])
}

fn with_deadline(limit: Int) -> Network { grid(300, [Resource { ..minutes, limit }, cents]) }

fn check_tight_limits() {
  in_time = totals(with_deadline(3110), corner)
  check(
    in_time.size == 46 and in_time[0] == [3065, 6233] and in_time[45] == [3110, 5799],
    "a tight deadline",
  )
  check(totals(with_deadline(3065), corner) == [[3065, 6233]], "a deadline that's just met")
  check(totals(with_deadline(3064), corner).is_empty(), "a deadline that's just missed")

  var town = grid(300, [minutes, cents])
  check(totals(town, corner, at_worst("minutes", 3110)) == in_time, "a deadline as a finish")
  town.set_window(corner, "minutes", high: 3110)
  check(totals(town, corner) == in_time, "a deadline as a window")

  cheap = totals(grid(300, [minutes, Resource { ..cents, limit: 3200 }]), corner)
  check(cheap.size == 42 and cheap[0] == [5685, 3200] and cheap[41] == [6465, 3159], "a budget")
}

fn check_too_late() {
  var town = grid(300, [minutes, cents])
  check(totals(town, 2, at_worst("minutes", 5)).is_empty(), "a finish that's too soon")
  check(totals(town, 2, at_worst("cents", 5)).is_empty(), "a finish that's too cheap")
  check(totals(town, 2, at_worst("minutes", 29)) == [[29, 14]], "a finish that's just met")
  town.set_window(2, "minutes", high: 5)
  check(totals(town, 2).is_empty(), "a window that has closed")

  chargers = grid(300, [minutes, cents, charge])
  check(totals(chargers, 2, at_worst("minutes", 5)).is_empty(), "too soon among chargers")
}

fn check_just_the_best() {
  town = grid(300, [minutes, cents])
  quickest = Choices.new([Counted { resource: "minutes" }])
  check(totals(town, corner, quickest) == [[3065, 6233]], "just the quickest")
  cheapest = Choices.new([Counted { resource: "cents" }])
  check(totals(town, corner, cheapest) == [[6465, 3159]], "just the cheapest")
}

fn check_battery_range() {
  choices = Choices.new(time_and_money)
  town = grid(300, [minutes, cents, charge], spare: 2)
  (midway, goal) = (90_000, 90_001)

  var too_far = copy town, in_range = copy town, two_legs = copy town
  too_far.add_edge(2, goal, [10, 10, -101])
  check(totals(too_far, goal, choices).is_empty(), "an edge beyond the range")
  in_range.add_edge(2, goal, [10, 10, -10])
  check(totals(in_range, goal, choices) == [[33, 39, 66]], "an edge within the range")

  two_legs.add_edge(2, midway, [10, 10, -60])
  two_legs.add_edge(midway, goal, [10, 10, -60])
  check(totals(two_legs, goal, choices).is_empty(), "two edges beyond the range")
  two_legs.set_refill(midway, "charge", cap: 100, amount: 19)
  check(totals(two_legs, goal, choices).is_empty(), "too small a refill between them")
  two_legs.set_refill(midway, "charge", cap: 100)
  check(totals(two_legs, goal, choices) == [[43, 49, 40]], "a full refill between them")
}

fn check_high_edge_limits() {
  var road = Network.new([minutes, charge], 8001)
  for node in 0..8000 {
    road.add_edge(node, node + 1, [1, 0])
    if node + 2 <= 8000 { road.add_edge(node, node + 2, [3, 0]) }
  }

  road.set_refill(0, "charge", cap: 100)
  choices = Choices.new(edge_limit: 1_000_000_000)
  check(totals_within(1s, road, 8000, choices) == [[8000, 100]], "a road with bypasses")

  // This takes seconds with no edge limit, so it leaves room for a busy machine. test/pace.stet
  // compares the two times.
  town = grid(600, [minutes, charge])
  for edge_limit in [2000, 1_000_000_000] {
    found = totals_within(30s, town, 359_999, Choices.new(edge_limit: edge_limit))
    check(found == [[6711, 58], [6717, 61], [6728, 63], [6740, 64]], "at most {edge_limit} edges")
  }
}

fn main() {
  check_high_edge_limits()
  check_tight_limits()
  check_too_late()
  check_just_the_best()
  check_battery_range()
}
