// What a row means, and why rows compare as their amounts do.
//
// Once rows are sorted, an earlier one is at least as good in the first column. So a Front that
// leaves that column out finds a rival exactly when there is one.
part of routes

spec fn columns_before(resource: Int, left_out: Size?) -> Int {
  if left_out is some(out) and out < resource { resource - 1 } else { resource }
}

spec fn resource_in(column: Int, left_out: Size?) -> Int {
  if left_out is some(out) and out <= column { column + 1 } else { column }
}

spec fn Network.row_width(self, left_out: Size?) -> Int {
  columns_before(@resources.size, left_out)
}

spec fn Network.cost_of(self, amounts: [Int], resource: Int) -> Int {
  amount = amounts.get(resource) else 0
  if @resources.get(resource)?.better == :lower { amount } else { -1 - amount }
}

spec fn Network.row_of(self, amounts: [Int], left_out: Size?) -> [Int] {
  claim result.size == @row_width(left_out)
  claim every column in 0..result.size {
    result[column] == @cost_of(amounts, resource_in(column, left_out))
  }

  range_list(0, @row_width(left_out))
    .map(column => @cost_of(amounts, resource_in(column, left_out)))
}

spec fn is_trade_off(a: [Int], b: [Int]) -> Bool { not is_as_good(a, b) and not is_as_good(b, a) }

spec fn are_trade_offs(rows: [List<Int>], ids: [Size]) -> Bool {
  (every id in ids { id < rows.size }) and every j in 0..ids.size {
    every i in 0..j { is_trade_off(rows[ids[i]], rows[ids[j]]) }
  }
}

// Whether row `a` beats row `b`, or is the first of two that are the same.
spec fn displaces(rows: [List<Int>], a: Size, b: Size) -> Bool {
  a < rows.size
    and b < rows.size
    and is_as_good(rows[a], rows[b])
    and (a <= b or not is_as_good(rows[b], rows[a]))
}

spec fn goes_no_later(rows: [List<Int>], a: Size, b: Size) -> Bool {
  a < rows.size and b < rows.size and (rows[a] < rows[b] or (rows[a] == rows[b] and a <= b))
}

// Whether the front's rows are those of `best` without their first costs, and each has a rival in
// it.
spec fn is_index_of_rest(front: Front, rows: [List<Int>], best: [Size]) -> Bool {
  (every id in best {
    id < rows.size and rows[id].size > 0 and front.has_rival(rows[id][1..])
  }) and every row in front.rows { best.has(row.id) and row.costs == rows[row.id][1..] }
}

spec fn are_rising(rows: [List<Int>], ids: [Size]) -> Bool {
  every j in 0..ids.size {
    every i in 0..j { goes_no_later(rows, ids[i], ids[j]) }
  }
}

proof fn order_is_total(network: Network, a: [Int], b: [Int]) {
  require a.size == network.resources.size, b.size == network.resources.size
  claim a == b or network.comes_before(a, b) or network.comes_before(b, a)
}

proof fn order_is_weak(network: Network, a: [Int], b: [Int], c: [Int]) {
  about network.comes_before(a, c), network.comes_before(a, b)

  require a.size == network.resources.size, b.size == a.size, c.size == a.size

  claim if network.comes_before(a, c) { network.comes_before(a, b) or network.comes_before(b, c) }

  order_is_total(network, a, b)
}

proof fn rows_compare_as_amounts(network: Network, a: [Int], b: [Int], left_out: Size?) {
  require a.size == network.resources.size, b.size == a.size
  require if left_out is some(out) and out < a.size {
    network.resources[out].is_no_worse(a[out], b[out])
  }

  claim is_as_good(network.row_of(a, left_out), network.row_of(b, left_out))
    == network.is_no_worse(a, b)

  prove every r in 0..a.size {
    if r != left_out {
      network.row_of(a, left_out)[columns_before(r, left_out)] == network.cost_of(a, r)
        and network.row_of(b, left_out)[columns_before(r, left_out)] == network.cost_of(b, r)
    }
  }
}

proof fn rows_sort_as_amounts(network: Network, a: [Int], b: [Int]) {
  require a.size == network.resources.size, b.size == a.size
  claim if network.row_of(a, none) < network.row_of(b, none) { network.comes_before(a, b) }
}
