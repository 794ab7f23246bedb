// Why a queue gives up its labels in order.
part of routes

spec fn Queue.labels(self) -> [Label] {
  opaque

  claim result.size == @heap.size
  claim every at, item in @heap.items() { result[at] == item.label }

  @heap.items().map(item => item.label)
}

spec fn Order.are_ranked(self, network: Network, items: [Ranked]) -> Bool {
  every item in items {
    @can_rank(network, item.label) and item.rank == estimate_at(@lead, item.label.position())
  }
}

spec fn Queue.follows(self, network: Network, order: Order) -> Bool {
  opaque
  order.are_ranked(network, @heap.items())
    and is_heap(@heap.items(), (a, b) => order.goes_first(network, a, b))
}

// The code's comparison is the spec's, and that's an order, which is all that a heap needs.
proof fn heap_can_be_kept(network: Network, order: Order, items: [Ranked]) {
  require order.are_ranked(network, items)
  claim every a in items {
    every b in items {
      order.goes_first(network, a, b) == order.is_ahead(network, a, b)
    }
  }

  claim is_strict_weak_order(items, (a, b) => order.goes_first(network, a, b))
}
