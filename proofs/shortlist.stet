// Why the rows of grades that no other beats are those of the routes that a caller should get.
part of routes

spec fn Search.is_answer(self, route: Route) -> Bool {
  @network.is_route(route, @from, @goal.node, @start)
    and is_short_enough(route.edge_count(), @goal.criteria.edge_limit)
}

// Whether `ends` are those of the first `count` kept labels that are at the goal, with their rows.
spec fn Search.are_ends(self, ends: [Size], rows: [List<Int>], count: Int) -> Bool {
  rows.size == ends.size
    and (every i, id in ends {
      id < @kept.size
        and @kept[id].node == @goal.node
        and rows[i] == @network.row_of(@kept[id].amounts, none)
    })
    and every id in 0..min(count, @kept.size) {
      if @kept[id].node == @goal.node { ends.has(id) }
    }
}

proof fn unbeaten_are_trade_offs(
  network: Network,
  rows: [List<Int>],
  places: [Size],
  routes: [Route],
) {
  require are_trade_offs(rows, places), are_rising(rows, places), routes.size == places.size
  require every id in 0..rows.size {
    any best in places { displaces(rows, best, id) }
  }

  require every i, route in routes {
    route.totals.size == network.resources.size
      and network.row_of(route.totals, none) == rows[places[i]]
  }

  claim network.are_trade_offs_in_order(routes)
  claim every end: Position {
    if end.amounts.size == network.resources.size
        and any row in rows { row == network.row_of(end.amounts, none) } {
      network.accounts_for(routes, end.node, end)
    }
  } by {
    prove every route in routes {
      is_as_good(network.row_of(route.totals, none), network.row_of(end.amounts, none))
        == network.is_no_worse(route.totals, end.amounts)
    } by {
      rows_compare_as_amounts(network, route.totals, end.amounts, none)
    }
  }

  prove every j in 0..routes.size {
    every i in 0..j {
      network.is_trade_off(routes[i].totals, routes[j].totals)
        and network.comes_before(routes[i].totals, routes[j].totals)
    }
  } by {
    rows_sort_as_amounts(network, routes[i].totals, routes[j].totals)
  }
}

proof fn unbeaten_are_shortlist(
  network: Network,
  counted: [Measure],
  sorted: [Route],
  rows: [List<Int>],
  places: [Size],
  picked: [Route],
) {
  require not counted.is_empty(), network.has_measures(counted), rows.size == sorted.size
  require every i, route in sorted {
    route.totals.size == network.resources.size and rows[i] == grades_of(counted, route.totals)
  }

  require every j in 0..sorted.size {
    every i in 0..j {
      network.ranking(counted, sorted[i].totals) <= network.ranking(counted, sorted[j].totals)
    }
  }

  require are_trade_offs(rows, places), places.is_sorted(), picked.size == places.size
  require every id in 0..rows.size {
    any best in places { displaces(rows, best, id) }
  }

  require every i, place in places { identical(picked[i], sorted[place]) }

  claim network.is_shortlist(counted, picked)
  claim every route in sorted { network.has_as_welcome(counted, picked, route.totals) }

  prove every i in 0..rows.size {
    every j in 0..rows.size {
      is_as_good(rows[i], rows[j]) == rounds_as_well(counted, sorted[i].totals, sorted[j].totals)
    }
  } by {
    grades_compare_as_rounded(counted, sorted[i].totals, sorted[j].totals)
  }

  prove every a in sorted {
    every b in sorted {
      if network.ranking(counted, a.totals) == network.ranking(counted, b.totals) {
        rounds_as_well(counted, a.totals, b.totals)
      }
    }
  }
}
