test "a goal one edge away takes little work, however large the grid is" {
  network = grid(100, [minutes, cents])
  expect network.search(0, 1, [0, 0], work_limit: 10_000) is :complete(found)
    and found.map(route => route.totals) == [[15, 11]]
}
