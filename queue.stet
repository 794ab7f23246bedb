// The labels that are waiting for their turn in a search. Each call on one Queue has to be given
// the same network and order.
part of routes

type Queue { heap: Heap<Ranked> = Heap() }

fn Queue.push(edit self, network: Network, order: Order, take label: Label) {
  proved require @follows(network, order) and order.can_rank(network, label)
  claim @follows(network, order)
  claim @labels().has(old label) and every other in (old self).labels() { @labels().has(other) }
  claim every other in @labels() { other == old label or (old self).labels().has(other) }

  added = Ranked { rank: estimate(order.lead, label), label }
  proof heap_can_be_kept(network, order, @heap.items() + [added])
  @heap.push(added, (a, b) => order.goes_first(network, a, b))
}

// Removes the label that goes first.
inline fn Queue.pop(edit self, network: Network, order: Order) -> Label {
  proved require @follows(network, order) and @labels().size > 0
  claim @follows(network, order) and result == (old self).labels()[0]
  claim every other in (old self).labels() { other == result or @labels().has(other) }
  claim every other in @labels() {
    (old self).labels().has(other)
      and estimate_at(order.lead, result.position()) <= estimate_at(order.lead, other.position())
  }

  proof heap_can_be_kept(network, order, @heap.items())
  first = @heap.pop((a, b) => order.goes_first(network, a, b)) else panic("it isn't empty")
  take first.label
}

inline fn Queue.first(self) -> read Label? {
  claim result == @labels().first()

  (try @heap.peek()).label
}
