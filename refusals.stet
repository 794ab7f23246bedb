// When a call may fail, and what each Problem then means. The claims about failures are written in
// these terms, which are never compiled.
part of routes

spec fn have_own_names(resources: [Resource]) -> Bool {
  every j in 0..resources.size {
    every i in 0..j { resources[i].name != resources[j].name }
  }
}

spec fn Network.has_node(self, node: Int) -> Bool { 0 <= node < @nodes.size }

spec fn Network.has_resource(self, name: Str) -> Bool {
  any resource in @resources { resource.name == name }
}

// Each of these says that an argument is wrong, and that the problem is the true report of that.

spec fn Network.is_bad_node(self, problem: Problem, node: Int) -> Bool {
  problem is :unknown_node(named) and named == node and not @has_node(node)
}

spec fn Network.is_bad_name(self, problem: Problem, name: Str) -> Bool {
  problem is :unknown_resource(named) and named == name and not @has_resource(name)
}

spec fn Network.is_bad_count(self, problem: Problem, numbers: [Int]) -> Bool {
  problem is :wrong_count(count)
    and count.expected == @resources.size
    and count.given == numbers.size
    and count.given != count.expected
}

spec fn Network.is_bad_start(self, problem: Problem, start: [Int]) -> Bool {
  problem is :start_past_cap(name) and any r, resource in @resources {
    resource.name == name and r < start.size and not resource.is_within_cap(start[r])
  }
}

spec fn Network.is_bad_choice(self, problem: Problem, choices: Choices) -> Bool {
  (any each in choices.counting { @is_bad_name(problem, each.resource) })
    or any each in choices.finish { @is_bad_name(problem, each.resource) }
}

spec fn Network.knows(self, choices: Choices) -> Bool {
  (every each in choices.counting { @has_resource(each.resource) })
    and every each in choices.finish { @has_resource(each.resource) }
}

spec fn is_repeated(name: Str, names: [Text]) -> Bool {
  any j in 0..names.size {
    names[j] == name and any i in 0..j { names[i] == name }
  }
}

spec fn are_distinct(names: [Text]) -> Bool {
  every j in 0..names.size {
    every i in 0..j { names[i] != names[j] }
  }
}

spec fn Network.is_request(self, from: Int, to: Int, start: [Int]) -> Bool {
  @has_node(from)
    and @has_node(to)
    and start.size == @resources.size
    and every r, resource in @resources { resource.is_within_cap(start[r]) }
}

// Whether a step keeps to every limit, but the named resource's entry wouldn't fit in Ints.
spec fn Network.overflows(self, name: Str, node: Size, before: [Int], changes: [Int]) -> Bool {
  @can_enter(node, before, changes) and any r in 0..@resources.size {
    @resources[r].name == name and @resources[r].overflows(before[r], changes[r], @stop(node, r))
  }
}

// Whether some path from the start keeps to every limit, is short enough, and ends with such a
// step.
spec fn Network.can_overflow(self, name: Str, from: Size, start: [Int], edge_limit: Size?) -> Bool {
  @overflows(name, from, start, @zeros()) or any path: List<Size> {
    @end_of(from, start, path) is some(end)
      and is_short_enough(path.size + 1, edge_limit)
      and any edge in @edges {
        edge.from == end.node and @overflows(name, edge.to, end.amounts, edge.changes)
      }
  }
}

// Whether no edge improves a resource, and no node has a refill for it.
spec fn Network.only_worsens(self, r: Int) -> Bool {
  0 <= r < @resources.size
    and (every edge in @edges { @resources[r].is_no_worse(0, edge.changes[r]) })
    and every node in 0..@nodes.size { @stop(node, r).refill is none }
}

// Whether an edge spends a resource that has a limit and only worsens.
spec fn Network.is_rationed(self, id: Int) -> Bool {
  any r in 0..@resources.size { @rations(r, id) }
}

spec fn Network.rations(self, r: Int, id: Int) -> Bool {
  @only_worsens(r) and @resources[r].limit is not none and @loss(id, r) > 0
}

// Any number of edges, taken without regard to limits or windows.
spec data Walk { edges: List<Size> }

// Whether these edges join up, and go from one node to the other.
spec fn Network.joins(self, edges: [Size], from: Int, to: Int) -> Bool {
  id = edges.last() else return from == to
  id < @edges.size
    and @edges[id].to == to
    and @joins(edges[..edges.size - 1], from, @edges[id].from)
}

spec fn Network.leads_to(self, from: Int, to: Int) -> Bool {
  any walk: Walk { @joins(walk.edges, from, to) }
}

// How much worse an edge makes a resource. It's negative for a gain.
spec fn Network.loss(self, id: Int, r: Int) -> Int {
  if not (0 <= id < @edges.size and 0 <= r < @resources.size) { return 0 }
  if @resources[r].better is :lower { @edges[id].changes[r] } else { -@edges[id].changes[r] }
}

spec fn Network.is_gaining_loop(self, edges: [Size], node: Int, r: Int) -> Bool {
  @joins(edges, node, node)
    and edges.sum(id => @loss(id, r)) < 0
    and every id in edges { not @is_rationed(id) }
}

spec fn Network.leads_to_gain(self, from: Int, r: Int) -> Bool {
  any node in 0..@nodes.size {
    @leads_to(from, node) and any lap: Walk { @is_gaining_loop(lap.edges, node, r) }
  }
}

// Whether the start leads to a loop that improves a resource with no cap, and has no rationed edge.
spec fn Network.may_gain_forever(self, from: Int, r: Int) -> Bool {
  0 <= r < @resources.size and @resources[r].cap is none and @leads_to_gain(from, r)
}
