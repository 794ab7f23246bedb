// How a Front's rows lie in its lists, or in its staircase.
part of front

spec fn width_of(rows: [Row]) -> Int {
  if rows.size == 0 { 0 } else { rows[0].costs.size }
}

spec fn is_stored(row: Row, at: Int, width: Int, ids: [Size], costs: [Int]) -> Bool {
  ids.get(at) == row.id
    and row.costs.size == width
    and 0 <= at * width <= (at + 1) * width <= costs.size
    and costs[at * width..(at + 1) * width] == row.costs
}

// Whether each of the pairs is one of the rows, and each row of two costs has a rival among them.
spec fn are_pairs_of(pairs: Staircase, rows: [Row]) -> Bool {
  (every entry in pairs.treads.entries() {
    any row in rows {
      row.id == entry.value.id
        and row.costs.size == 2
        and row.costs[0] == entry.key
        and row.costs[1] == entry.value.second
    }
  })
    and every row in rows {
      if row.costs.size == 2 { pairs.has_rival(row.costs[0], row.costs[1]) }
    }
}

// Adding a row leaves a rival for whatever had one.
internal proof fn rivals_remain(earlier: Front, later: Front, added: [Int], other: [Int]) {
  require earlier.has_rival(other), later.has_rival(added)
  require survivors(earlier.rows, added).is_prefix_of(later.rows)
  claim later.has_rival(other)
}
