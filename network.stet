part of routes

// Nodes, which are numbered from 0, and the one-way edges between them.
pub type Network {
  pub readonly resources: List<Resource>,
  pub readonly edges: List<Edge>,
  nodes: List<Node>,
}
  claim every edge in @edges {
    edge.from < @nodes.size and edge.to < @nodes.size and edge.changes.size == @resources.size
  }
  // A node's exits are exactly the edges that leave it.
  claim every at, node in @nodes {
    every id in node.exits { id < @edges.size and @edges[id].from == at }
  }
  claim every id, edge in @edges { @nodes[edge.from].exits.has(id) }
  // None is listed twice, which would spend a search's work limit twice on one try.
  claim every node in @nodes {
    every j in 0..node.exits.size {
      every i in 0..j { node.exits[i] != node.exits[j] }
    }
  }
  // Its entrances are exactly the edges that reach it.
  claim every at, node in @nodes {
    every id in node.entrances { id < @edges.size and @edges[id].to == at }
  }
  claim every id, edge in @edges { @nodes[edge.to].entrances.has(id) }

// `changes` is what the edge adds to each resource, in the network's order.
pub data Edge { from: Size, to: Size, changes: List<Int> }

// `stops` is indexed by resource. Most nodes do nothing, so it only goes as far as it has to.
type Node { exits: List<Size> = [], entrances: List<Size> = [], stops: List<Stop> = [] }

pub fn Network.new(resources: [Resource], node_count: Size) -> Network fails Problem {
  claim succeeds
    == (have_own_names(resources) and every resource in resources { resource.has_room() })
  claim if fails problem {
    match problem {
      :repeated_resource(name) => any j in 0..resources.size {
        resources[j].name == name and any i in 0..j { resources[i].name == name }
      }
      :cap_past_limit(name) => any resource in resources {
        resource.name == name and not resource.has_room()
      }
      else => false
    }
  }

  claim if succeeds {
    result.resources == resources and result.node_count() == node_count and result.edges.is_empty()
  }

  claim if succeeds {
    every n in 0..node_count {
      every r in 0..resources.size { result.stop(n, r) == Stop {} }
    }
  }

  var names = Set<Text>()
  for at, resource in resources {
    invariant every name: Text {
      names.has(name) == any i in 0..at { resources[i].name == name }
    }

    if not names.add(resource.name) { fail :repeated_resource(resource.name) }
    if resource.limit is some(limit) and resource.is_past_cap(limit) {
      fail :cap_past_limit(resource.name)
    }
  }

  Network { resources, edges: [], nodes: List.filled(node_count, Node {}) }
}

pub fn Network.node_count(self) -> Size {
  claim not @has_node(result) and every node in 0..result { @has_node(node) }

  @nodes.size
}

// Adds a one-way edge, and returns its position in `edges`. Edges may be parallel, or form loops.
pub fn Network.add_edge(edit self, from: Int, to: Int, changes: [Int]) -> ignorable Size
    fails Problem {
  claim succeeds == (@has_node(from) and @has_node(to) and changes.size == @resources.size)
  claim if fails problem {
    @is_bad_node(problem, from) or @is_bad_node(problem, to) or @is_bad_count(problem, changes)
  }

  claim if succeeds {
    result == old @edges.size and @edges == old @edges + [Edge { from, to, changes }]
  } else {
    identical(self, old self)
  }

  claim @resources == old @resources and @nodes.size == old @nodes.size
  claim every n in 0..@nodes.size {
    every r in 0..@resources.size { @stop(n, r) == (old self).stop(n, r) }
  }

  @check_node(from)
  @check_node(to)
  @check_count(changes)
  id = @edges.size
  @edges.push(Edge { from, to, changes })
  @nodes[from].exits.push(id)
  @nodes[to].entrances.push(id)
  id
}

// Makes routes enter a node with a resource between `low` and `high`, ends included. A route that
// misses on the resource's bad side is refused, and one that misses on its good side waits. This
// replaces any window that the node had for that resource.
pub fn Network.set_window(edit self, node: Int, resource: Str, low: Int? = none, high: Int? = none)
    fails Problem {
  spec is_empty = low is some(least) and high is some(most) and least > most

  claim succeeds == (@has_node(node) and @has_resource(resource) and not is_empty)
  claim if fails problem {
    @is_bad_node(problem, node)
      or @is_bad_name(problem, resource)
      or (problem is :empty_window and is_empty)
  }

  claim if fails { identical(self, old self) }
  claim if succeeds and @position_of(resource) returns at {
    @stop(node, at) == Stop { ..(old self).stop(node, at), window: Window { low, high } }
      and @differs_only_in_stop(old self, node, at)
  }

  @check_node(node)
  at = @position_of(resource)
  if low is some(least) and high is some(most) and least > most { fail :empty_window }
  @nodes[node].stop_to_edit(at).window = Window { low, high }
}

// Makes a node improve a resource as far as `cap` on every visit, but by no more than `amount`.
// This replaces any refill that the node had for that resource.
pub fn Network.set_refill(edit self, node: Int, resource: Str, cap: Int, amount: Int? = none)
    fails Problem {
  spec is_negative = amount is some(number) and number < 0

  claim succeeds == (@has_node(node) and @has_resource(resource) and not is_negative)
  claim if fails problem {
    @is_bad_node(problem, node)
      or @is_bad_name(problem, resource)
      or (problem is :negative_refill and is_negative)
  }

  claim if fails { identical(self, old self) }
  claim if succeeds and @position_of(resource) returns at {
    @stop(node, at) == Stop { ..(old self).stop(node, at), refill: Refill { cap, amount } }
      and @differs_only_in_stop(old self, node, at)
  }

  @check_node(node)
  at = @position_of(resource)
  if amount is some(number) and number < 0 { fail :negative_refill }
  @nodes[node].stop_to_edit(at).refill = Refill { cap, amount }
}

fn Network.check_node(self, node: Int) fails Problem {
  if node < 0 or node >= @nodes.size { fail :unknown_node(node) }
}

fn Network.check_count(self, numbers: [Int]) fails Problem {
  if numbers.size != @resources.size {
    fail :wrong_count(Miscount { expected: @resources.size, given: numbers.size })
  }
}

fn Network.position_of(self, name: Str) -> Size fails Problem {
  claim if succeeds { result < @resources.size and @resources[result].name == name }

  @resources.find_where(resource => resource.name == name) else fail :unknown_resource(name)
}

fn Network.stop(self, node: Size, resource: Int) -> Stop {
  require node < @nodes.size
  claim never panics

  @nodes[node].stops.get(resource) else Stop {}
}

fn Node.stop_to_edit(edit self, resource: Size) -> edit Stop {
  @stops.grow_to(resource + 1, Stop {})
  @stops[resource]
}

spec fn Network.differs_only_in_stop(self, other: Network, node: Int, resource: Int) -> Bool {
  @resources == other.resources
    and @edges == other.edges
    and @nodes.size == other.nodes.size
    and every n in 0..@nodes.size {
      every r in 0..@resources.size {
        (n == node and r == resource) or @stop(n, r) == other.stop(n, r)
      }
    }
}
