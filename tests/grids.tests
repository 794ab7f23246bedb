// Checks how little work a near goal and a first route take on the benchmark's grids.
import routes { Choices, Finish, Resource }
import /bench/grids { cents, charge, grid, minutes, time_and_money }

test "a goal one edge away takes little work, however large the grid is" {
  network = grid(100, [minutes, cents])
  expect network.search(0, 1, [0, 0], work_limit: 10_000) is :complete(found)
    and found.map(route => route.totals) == [[15, 11]]
}

fn count_early_routes(side: Size, resources: [Resource], work_limit: Size) -> Size {
  start = resources.map(resource => resource.cap else 0)
  outcome = grid(side, resources).search(0, side * side - 1, start, work_limit)
  :incomplete(found) = outcome else panic("the limit is far too low to finish")
  found.size
}

test "a shortened search has a route across 90,000 nodes with chargers" {
  set_time_limit(120s)
  resources = each([charge, minutes, cents], [minutes, cents, charge])
  expect count_early_routes(300, resources, work_limit: 1_000_000) > 0
}

test "on any grid, the work for a first route goes by its side and not its area" {
  side = each(30, 45, 60, 100)
  resources: List<Resource> = each(
    [charge],
    [minutes, charge],
    [minutes, cents],
    [charge, minutes, cents],
    [minutes, cents, charge],
  )
  expect count_early_routes(side, resources, work_limit: 100 * side) > 0
}

test "a near goal takes little work among chargers, if charge doesn't count" {
  network = grid(60, [minutes, cents, charge])
  expect network.search(0, 1, [0, 0, 100], 10_000, Choices.new(time_and_money)) is :complete(found)
    and found.map(route => route.totals) == [[15, 11, 88]]
  expect network.search(0, 1, [0, 0, 100], 10_000) is :incomplete(_)
}

test "a shortened search has a route across 90,000 nodes that meets the finish" {
  set_time_limit(120s)
  network = grid(300, [minutes, cents, charge])
  choices = Choices.new(time_and_money, [Finish { resource: "charge", worst: 40 }])
  expect network.search(0, 89_999, [0, 0, 100], 1_000_000, choices) is :incomplete(found)
    and not found.is_empty()
    and found.all(route => route.totals[2] >= 40)
}

// Each finish is the most charge that's left after the way from any charger to that grid's goal.
test "a first route comes early even if it can only just meet the finish" {
  (side, worst) = each((30, 74), (45, 100), (60, 75), (100, 57))
  choices = Choices.new(time_and_money, [Finish { resource: "charge", worst }])
  outcome = grid(side, [minutes, cents, charge])
    .search(0, side * side - 1, [0, 0, 100], 200 * side, choices)
  expect outcome is :incomplete([route, ..]) and route.totals[2] == worst
}

test "a near goal takes little work among chargers, if routes may only have two edges" {
  network = grid(300, [minutes, cents, charge])
  expect network.search(0, 2, [0, 0, 100], 100, Choices.new(edge_limit: 2)) is :complete([route])
    and route.nodes() == [0, 1, 2]
}

test "a first route comes early even if it has no edge to spare, and one edge fewer takes no work" {
  side = each(30, 60, 100)
  (network, to, fewest) = (grid(side, [minutes, cents]), side * side - 1, 2 * side - 2)
  expect network.search(0, to, [0, 0], 20 * side, Choices.new(edge_limit: fewest))
      is :incomplete(found)
    and not found.is_empty()
    and found.all(route => route.edges().size == fewest)
  expect network.search(0, to, [0, 0], 0, Choices.new(edge_limit: fewest - 1)) is :complete([])
}
