// Why the rows of grades that no other beats are those of the routes that a caller should get.
part of routes

spec fn is_trade_off(a: [Int], b: [Int]) -> Bool { not is_as_good(a, b) and not is_as_good(b, a) }

spec fn are_trade_offs(rows: [List<Int>], ids: [Size]) -> Bool {
  (every id in ids { id < rows.size }) and every j in 0..ids.size {
    every i in 0..j { is_trade_off(rows[ids[i]], rows[ids[j]]) }
  }
}

// Whether row `a` beats row `b`, or is the first of two that are the same.
spec fn displaces(rows: [List<Int>], a: Size, b: Size) -> Bool {
  a < rows.size
    and b < rows.size
    and is_as_good(rows[a], rows[b])
    and (a <= b or not is_as_good(rows[b], rows[a]))
}

spec fn goes_no_later(rows: [List<Int>], a: Size, b: Size) -> Bool {
  a < rows.size and b < rows.size and (rows[a] < rows[b] or (rows[a] == rows[b] and a <= b))
}

// Whether the front's rows are those of `best` without their first costs, and each has a rival in
// it.
spec fn is_index_of_rest(front: Front, rows: [List<Int>], best: [Size]) -> Bool {
  (every id in best {
    id < rows.size and rows[id].size > 0 and front.has_rival(rows[id][1..])
  }) and every row in front.rows { best.has(row.id) and row.costs == rows[row.id][1..] }
}

proof fn unbeaten_are_shortlist(
  network: Network,
  counted: [Measure],
  sorted: [Route],
  rows: [List<Int>],
  places: [Size],
  picked: [Route],
) {
  require not counted.is_empty(), network.has_measures(counted), rows.size == sorted.size
  require every i, route in sorted {
    route.totals.size == network.resources.size and rows[i] == grades_of(counted, route.totals)
  }

  require every j in 0..sorted.size {
    every i in 0..j {
      network.ranking(counted, sorted[i].totals) <= network.ranking(counted, sorted[j].totals)
    }
  }

  require are_trade_offs(rows, places), places.is_sorted(), picked.size == places.size
  require every id in 0..rows.size {
    any best in places { displaces(rows, best, id) }
  }

  require every i, place in places { identical(picked[i], sorted[place]) }

  claim network.is_shortlist(counted, picked)
  claim every route in sorted { network.has_as_welcome(counted, picked, route.totals) }

  prove every i in 0..rows.size {
    every j in 0..rows.size {
      is_as_good(rows[i], rows[j]) == rounds_as_well(counted, sorted[i].totals, sorted[j].totals)
    }
  } by {
    grades_compare_as_rounded(counted, sorted[i].totals, sorted[j].totals)
  }

  prove every a in sorted {
    every b in sorted {
      if network.ranking(counted, a.totals) == network.ranking(counted, b.totals) {
        rounds_as_well(counted, a.totals, b.totals)
      }
    }
  }
}
