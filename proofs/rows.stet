// Why the routes that are returned are in order, and none is as good as another.
//
// Once the labels are sorted, an earlier one is at least as good in the first resource. So a Front
// that leaves that resource out finds a rival exactly when there is one.
part of routes

spec fn columns_before(resource: Int, left_out: Size?) -> Int {
  if left_out is some(out) and out < resource { resource - 1 } else { resource }
}

spec fn resource_in(column: Int, left_out: Size?) -> Int {
  if left_out is some(out) and out <= column { column + 1 } else { column }
}

spec fn Network.row_width(self, left_out: Size?) -> Int {
  columns_before(@resources.size, left_out)
}

spec fn Network.cost_of(self, amounts: [Int], resource: Int) -> Int {
  amount = amounts.get(resource) else 0
  if @resources.get(resource)?.better == :lower { amount } else { -1 - amount }
}

spec fn Network.row_of(self, amounts: [Int], left_out: Size?) -> [Int] {
  claim result.size == @row_width(left_out)
  claim every column in 0..result.size {
    result[column] == @cost_of(amounts, resource_in(column, left_out))
  }

  range_list(0, @row_width(left_out))
    .map(column => @cost_of(amounts, resource_in(column, left_out)))
}

// Whether each of the front's rows is that of one of `best`, and each of those has a rival in it.
spec fn Network.is_index_of(self, front: Front, labels: [Label], best: [Size]) -> Bool {
  (every id in best {
    id < labels.size and front.has_rival(@row_of(labels[id].amounts, 0))
  })
    and every row in front.rows {
      row.id < best.size and row.costs == @row_of(labels[best[row.id]].amounts, 0)
    }
}

spec fn Network.are_in_order(self, labels: [Label], ids: [Size]) -> Bool {
  (every id in ids { id < labels.size }) and every j in 0..ids.size {
    every i in 0..j {
      @is_trade_off(labels[ids[i]].amounts, labels[ids[j]].amounts)
        and @comes_before(labels[ids[i]].amounts, labels[ids[j]].amounts)
    }
  }
}

proof fn order_is_total(network: Network, a: [Int], b: [Int]) {
  require a.size == network.resources.size, b.size == network.resources.size
  claim a == b or network.comes_before(a, b) or network.comes_before(b, a)
}

proof fn order_is_weak(network: Network, a: [Int], b: [Int], c: [Int]) {
  about network.comes_before(a, c), network.comes_before(a, b)

  require a.size == network.resources.size, b.size == a.size, c.size == a.size

  claim if network.comes_before(a, c) { network.comes_before(a, b) or network.comes_before(b, c) }

  order_is_total(network, a, b)
}

proof fn rows_compare_as_amounts(network: Network, a: [Int], b: [Int], left_out: Size?) {
  require a.size == network.resources.size, b.size == a.size
  require if left_out is some(out) and out < a.size {
    network.resources[out].is_no_worse(a[out], b[out])
  }

  claim is_as_good(network.row_of(a, left_out), network.row_of(b, left_out))
    == network.is_no_worse(a, b)

  prove every r in 0..a.size {
    if r != left_out {
      network.row_of(a, left_out)[columns_before(r, left_out)] == network.cost_of(a, r)
        and network.row_of(b, left_out)[columns_before(r, left_out)] == network.cost_of(b, r)
    }
  }
}
