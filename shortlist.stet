// Picks the routes to return, by a caller's choices.
//
// A search has already dropped each route that another is as good as in every exact total. That
// other one meets any finish that it does, and would be picked ahead of it.
part of routes

fn Network.pick(self, criteria: Criteria, take routes: List<Route>) -> List<Route> {
  proved require criteria.suits(self)
    and @are_trade_offs_in_order(routes)
    and every route in routes { route.totals.size == @resources.size }
  claim every route in result {
    criteria.is_met(route.totals) and any given in old routes { identical(route, given) }
  }

  claim @is_shortlist(criteria.counted, result)
  claim @stand_in_for(criteria, result, old routes)

  routes.retain(route => criteria.accepts(route.totals))
  if criteria.counted.is_empty() { routes } else { @shortlist(criteria.counted, routes) }
}

fn Network.shortlist(self, counted: [Measure], routes: [Route]) -> List<Route> {
  proved require not counted.is_empty()
    and @has_measures(counted)
    and every route in routes { route.totals.size == @resources.size }
  claim every route in result {
    any given in routes { identical(route, given) }
  }

  claim @is_shortlist(counted, result)
  claim every route in routes { @has_as_welcome(counted, result, route.totals) }

  order = sorted_positions(routes.map(route => @sort_key(counted, route.totals)))
  rows = order.map(id => grades(counted, routes[id].totals))
  places = unbeaten(rows)
  picked = places.map(place => routes[order[place]])

  spec sorted = order.map(id => routes[id])
  proof unbeaten_are_shortlist(self, counted, sorted, rows, places, picked)
  picked
}

// Lower keys go first. The counted resources come up again among the rest, which changes nothing.
fn Network.sort_key(self, counted: [Measure], totals: [Int]) -> List<Int> {
  proved require @has_measures(counted)
  claim result == @ranking(counted, totals)

  counted.map(measure => measure.better.cost(totals[measure.at])) + @row(totals, none)
}

// Returns the positions of the rows of costs that no other beats, in order. Of several that are the
// same, it returns the first.
fn unbeaten(rows: [List<Int>]) -> List<Size> {
  proved require every row in rows { row.size > 0 and row.size == rows[0].size }
  claim are_trade_offs(rows, result) and result.is_sorted()
  claim every id in 0..rows.size {
    any best in result { displaces(rows, best, id) }
  }

  // In this order, a row can only be beaten by an earlier one, and the first column is settled.
  ids = sorted_positions(rows)
  var best = List<Size>(), front = Front.new()
  for at, id in ids {
    invariant every b in best { ids[..at].has(b) }
    invariant are_trade_offs(rows, best) and is_index_of_rest(front, rows, best)
    invariant every i in 0..at {
      any b in best { displaces(rows, b, ids[i]) }
    }

    prove every b in best { goes_no_later(rows, b, id) }
    prove every b in best {
      if is_as_good(rows[b][1..], rows[id][1..]) {
        displaces(rows, b, id)
      } else {
        is_trade_off(rows[b], rows[id])
      }
    }

    rest = rows[id][1..]
    if front.find_rival(rest) is not none { continue }
    spec earlier = front
    front.add(id, rest)
    prove every b in best { front.has_rival(rows[b][1..]) } by {
      rivals_remain(earlier, front, rest, rows[b][1..])
    }

    best.push(id)
  }

  best.sort()
  best
}

fn sorted_positions(rows: [List<Int>]) -> List<Size> {
  claim result.size == rows.size and every id in result { id < rows.size }
  claim every id in 0..rows.size { result.has(id) }
  claim every j in 0..result.size {
    every i in 0..j { goes_no_later(rows, result[i], result[j]) }
  }

  var ids = List<Size>.filled_by(rows.size, id => id)
  ids.sort_with((a, b) => rows[a] < rows[b] or (rows[a] == rows[b] and a < b))
  ids
}
