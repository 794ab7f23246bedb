// Turns a finished search into the routes to return.
part of routes

fn Search.answer(self) -> List<Route> {
  spec criteria = @goal.criteria

  proved require @is_finished()
  claim succeeds and Network.enter never failed
  claim if succeeds {
    @network.is_shortlist(criteria.counted, result)
      and every route in result { @is_answer(route) and criteria.is_met(route.totals) }
  }

  // It holds back no route that it or its scout reached.
  claim if succeeds {
    every position: Position {
      if @covers(position) or @scout.reached() == position {
        @network.answers_for(criteria, result, @goal.node, position)
      }
    }
  }

  // Unless it was cut short, it misses nothing.
  claim if succeeds and not @work.is_cut_short {
    every path: List<Size> {
      if is_short_enough(path.size, criteria.edge_limit) {
        @network.answers_for(criteria, result, @goal.node, @network.end_of(@from, @start, path))
      }
    }
  }

  trade_offs = @trade_offs()
  spec all = trade_offs
  routes = @network.pick(@goal.criteria, trade_offs)

  proof picked_answer(@network, criteria, routes, all, @goal.node)
  prove every path: List<Size> {
    if not @work.is_cut_short and is_short_enough(path.size, criteria.edge_limit) {
      @network.answers_for(criteria, routes, @goal.node, @network.end_of(@from, @start, path))
    }
  } by {
    closed_answers_all(self, all, routes, path)
  }

  routes
}

// Returns the routes to the goal that no other beats in every exact total, in order. A label can be
// beaten by one that was kept after it, so being kept isn't enough.
fn Search.trade_offs(self) -> List<Route> {
  claim succeeds and Network.enter never failed
  claim if succeeds {
    @network.are_trade_offs_in_order(result) and every route in result { @is_answer(route) }
  }

  claim if succeeds { @network.accounts_for(result, @goal.node, @scout.reached()) }
  claim if succeeds {
    every label in @kept { @network.accounts_for(result, @goal.node, label.position()) }
  }

  var ends = List<Size>(), rows = List<List<Int>>()
  for id, label in @kept {
    invariant @are_ends(ends, rows, id)

    if label.node != @goal.node { continue }
    ends.push(id)
    rows.push(@network.row(label.amounts, none))
  }

  // The scout's route comes last, so it loses a tie. Its ledger is in a tree of its own.
  if @scout.found is some(label) { rows.push(@network.row(label.amounts, none)) }
  var best = unbeaten(rows)
  spec places = best
  scouts_place = best.find(ends.size)
  if scouts_place is some(at) { _ = best.remove(at) }

  tree = Tree { network: @network, from: @from, start: @start, kept: @kept }
  var routes = tree.routes(best.map(place => ends[place]))
  if scouts_place is some(at) { routes.insert(at, @scout.route()) }
  prove routes.size == places.size and every i, route in routes {
    @is_answer(route) and @network.row_of(route.totals, none) == rows[places[i]]
  }

  proof unbeaten_are_trade_offs(@network, rows, places, routes)
  routes
}

// Applies a caller's choices. Nothing was lost by dropping a route that another is as good as in
// every exact total, since that other meets any finish that it does, and would be picked first.
fn Network.pick(self, criteria: Criteria, take routes: List<Route>) -> List<Route> {
  proved require criteria.suits(self)
    and @are_trade_offs_in_order(routes)
    and every route in routes { route.totals.size == @resources.size }
  claim every route in result {
    criteria.is_met(route.totals) and any given in old routes { identical(route, given) }
  }

  claim @is_shortlist(criteria.counted, result)
  claim @stand_in_for(criteria, result, old routes)

  routes.retain(route => criteria.accepts(route.totals))
  if criteria.counted.is_empty() { routes } else { @shortlist(criteria.counted, routes) }
}

fn Network.shortlist(self, counted: [Measure], routes: [Route]) -> List<Route> {
  proved require not counted.is_empty()
    and @has_measures(counted)
    and every route in routes { route.totals.size == @resources.size }
  claim every route in result {
    any given in routes { identical(route, given) }
  }

  claim @is_shortlist(counted, result)
  claim every route in routes { @has_as_welcome(counted, result, route.totals) }

  order = sorted_positions(routes.map(route => @sort_key(counted, route.totals)))
  rows = order.map(id => grades(counted, routes[id].totals))
  places = unbeaten(rows).sorted()
  picked = places.map(place => routes[order[place]])

  spec sorted = order.map(id => routes[id])
  proof unbeaten_are_shortlist(self, counted, sorted, rows, places, picked)
  picked
}

// Lower keys go first. The counted resources come up again among the rest, which changes nothing.
fn Network.sort_key(self, counted: [Measure], totals: [Int]) -> List<Int> {
  proved require @has_measures(counted)
  claim result == @ranking(counted, totals)

  counted.map(measure => measure.better.cost(totals[measure.at])) + @row(totals, none)
}
