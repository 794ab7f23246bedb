// Times the search on large networks.
import routes { Choices, Counted, Finish, Network, Resource }
import ./grids { cents, charge, grid, minutes, time_and_money }

// The worst case: no route beats any other, so there are 2^rungs of them.
fn ladder(rungs: Size) -> Network {
  var network = Network.new([minutes, cents], rungs + 1)
  for rung in 0..rungs {
    network.add_edge(rung, rung + 1, [1 << rung, 0])
    network.add_edge(rung, rung + 1, [0, 1 << rung])
  }

  network
}

// Each lap earns a cent, so every number of laps is a trade-off, and the ledgers get very long.
fn paying_loop() -> Network {
  var network = Network.new([minutes, cents], 1)
  network.add_edge(0, 0, [1, -1])
  network
}

// The goal is the last node, unless it's given.
fn measure(
  title: Str,
  network: Network,
  work_limit: Size? = none,
  choices: Choices = Choices.new(),
  to: Int? = none,
) {
  goal = to else (network.node_count() - 1)
  start = network.resources.map(resource => resource.cap else 0)
  began = Clock.monotonic()
  summary = match network.search(0, goal, start, work_limit, choices) {
    :complete(found) => "{found.size} routes"
    :incomplete(found) => "{found.size} routes, incomplete"
  }

  Console.print("{title}: {summary}, in {(Clock.monotonic() - began).ms()} ms")
}

fn measure_choices() {
  town = grid(40, [minutes, cents, charge])
  plainly = Choices.new(time_and_money)
  coarsely = Choices.new([
    Counted { resource: "minutes", grain: 5 },
    Counted { resource: "cents", grain: 20 },
  ])
  measure("1,600 nodes, all 3 count", town)
  measure("1,600 nodes, 2 count", town, choices: plainly)
  measure("1,600 nodes, 2 count, with grains", town, choices: coarsely)
  measure("a near goal, all 3 count", town, to: 2)
  measure("a near goal, 2 count", town, choices: plainly, to: 2)

  reserve = Choices.new(time_and_money, [Finish { resource: "charge", worst: 40 }])
  measure(
    "90,000 nodes, a finish, limited",
    grid(300, [minutes, cents, charge]),
    1_000_000,
    reserve,
  )
}

// The fewest edges across a grid are two less than twice its side.
fn measure_edge_limits() {
  town = grid(40, [minutes, cents, charge])
  for edge_limit in [78, 84, 1_000_000_000] {
    measure(
      "1,600 nodes, at most {edge_limit} edges",
      town,
      choices: Choices.new(edge_limit: edge_limit),
    )
  }

  measure("a near goal, at most 4 edges", town, choices: Choices.new(edge_limit: 4), to: 2)
  measure(
    "a loop that pays, at most 1,000,000 edges",
    paying_loop(),
    choices: Choices.new(edge_limit: 1_000_000),
  )

  // Its routes have 1,250 edges.
  country = grid(600, [minutes, charge])
  measure("360,000 nodes, any number of edges", country)
  for edge_limit in [2000, 1250] {
    measure(
      "360,000 nodes, at most {edge_limit} edges",
      country,
      choices: Choices.new(edge_limit: edge_limit),
    )
  }
}

// Each of these leaves only a few routes worth following, however large the grid is.
fn measure_narrow_searches() {
  for limit in [3110, 3064] {
    measure("90,000 nodes, at most {limit} minutes", grid(300, [
      Resource { ..minutes, limit },
      cents,
    ]))
  }

  measure("90,000 nodes, at most 3200 cents", grid(300, [
    minutes,
    Resource { ..cents, limit: 3200 },
  ]))
  town = grid(300, [minutes, cents])
  measure("90,000 nodes, just the quickest", town, choices: Choices.new([
    Counted { resource: "minutes" },
  ]))
  too_soon = Choices.new(finish: [Finish { resource: "minutes", worst: 5 }])
  measure("a near goal, too late", town, choices: too_soon, to: 2)

  var remote = grid(300, [minutes, cents, charge], spare: 1)
  remote.add_edge(2, 90_000, [10, 10, -101])
  measure("a near goal, out of range", remote, choices: Choices.new(time_and_money))
}

fn main() {
  measure("1,000,000 nodes, 1 resource", grid(1000, [minutes]))
  measure("10,000 nodes, 2 resources", grid(100, [minutes, cents]))
  measure("3,600 nodes, 3 resources", grid(60, [charge, minutes, cents]))
  measure("90,000 nodes, 2 resources, limited", grid(300, [minutes, cents]), 1_000_000)
  measure("90,000 nodes, 3 resources, limited", grid(300, [charge, minutes, cents]), 1_000_000)
  measure("a ladder of 16 rungs", ladder(16))
  measure("a loop that pays, limited", paying_loop(), 1_000_000)
  measure_choices()
  measure_edge_limits()
  measure_narrow_searches()
}
