// Picks the routes to return, when a caller has said what counts.
//
// A search has already dropped each route that another is as good as in every exact total. That
// other one meets any finish that it does, and would be picked ahead of it.
part of routes

fn Network.shortlist(self, counted: [Measure], take routes: List<Route>) -> List<Route> {
  keys = routes.map(route => @sort_key(counted, route.totals))
  var order = List<Size>.filled_by(routes.size, id => id)
  order.sort_with((a, b) => keys[a] < keys[b])
  rows = order.map(id => grades(counted, routes[id].totals))
  unbeaten(rows).map(place => routes[order[place]])
}

// Lower keys go first. The counted resources come up again among the rest, which changes nothing.
fn Network.sort_key(self, counted: [Measure], totals: [Int]) -> List<Int> {
  counted.map(measure => measure.better.cost(totals[measure.at])) + @row(totals, none)
}

// Returns the positions of the rows of costs that no other beats, in order. Of several that are the
// same, it returns the first.
fn unbeaten(rows: [List<Int>]) -> List<Size> {
  // In this order, a row can only be beaten by an earlier one, and the first column is settled.
  var ids = List<Size>.filled_by(rows.size, id => id)
  ids.sort_with((a, b) => rows[a] < rows[b] or (rows[a] == rows[b] and a < b))

  var best = List<Size>(), front = Front.new()
  for id in ids {
    if front.find_rival(rows[id][1..]) is not none { continue }
    front.add(id, rows[id][1..])
    best.push(id)
  }

  best.sort()
  best
}
