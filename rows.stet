// Amounts as rows of costs, in which lower is better, and how to sift those.
part of routes

// Returns a label's row in its node's Front. Labels come up in order of the lead, so one that's
// kept at a node is always at least as good in it, and the row can leave it out. With two
// resources, that shrinks each Front to a single row.
fn Order.row(self, network: Network, label: Label) -> List<Int> {
  claim result == @row_of(network, label)

  var row = network.row(label.amounts, @lead?.at)
  if @counts_edges { row.push(label.edge_count) }
  row
}

fn Network.row(self, amounts: [Int], left_out: Size?) -> List<Int> {
  claim result == @row_of(amounts, left_out)

  var row = List<Int>()
  row.reserve(@resources.size)
  for at, resource in @resources {
    invariant row == @row_of(amounts, left_out)[..columns_before(at, left_out)]

    if at != left_out { row.push(resource.better.cost(amounts[at])) }
  }

  row
}

// Returns the positions of the rows that no other beats, lowest row first. Of several that are the
// same, it returns the first.
fn unbeaten(rows: [List<Int>]) -> List<Size> {
  proved require every row in rows { row.size == rows[0].size }
  claim are_trade_offs(rows, result) and are_rising(rows, result)
  claim every id in 0..rows.size {
    any best in result { displaces(rows, best, id) }
  }

  // Rows of no costs are all the same.
  if rows.first() is some([]) { return [0] }

  // In this order, a row can only be beaten by an earlier one, and the first column is settled.
  ids = sorted_positions(rows)
  var best = List<Size>(), front = Front.new()
  for at, id in ids {
    invariant every b in best { ids[..at].has(b) }
    invariant are_trade_offs(rows, best)
      and are_rising(rows, best)
      and is_index_of_rest(front, rows, best)
    invariant every i in 0..at {
      any b in best { displaces(rows, b, ids[i]) }
    }

    prove every b in best { goes_no_later(rows, b, id) }
    prove every b in best {
      if is_as_good(rows[b][1..], rows[id][1..]) {
        displaces(rows, b, id)
      } else {
        is_trade_off(rows[b], rows[id])
      }
    }

    rest = rows[id][1..]
    if front.find_rival(rest) is not none { continue }
    spec earlier = front
    front.add(id, rest)
    prove every b in best { front.has_rival(rows[b][1..]) } by {
      rivals_remain(earlier, front, rest, rows[b][1..])
    }

    best.push(id)
  }

  best
}

fn sorted_positions(rows: [List<Int>]) -> List<Size> {
  claim result.size == rows.size and every id in result { id < rows.size }
  claim every id in 0..rows.size { result.has(id) }
  claim every j in 0..result.size {
    every i in 0..j { goes_no_later(rows, result[i], result[j]) }
  }

  var ids = List<Size>.filled_by(rows.size, id => id)
  ids.sort_with((a, b) => if a < b { rows[a] <= rows[b] } else { rows[a] < rows[b] })
  ids
}
