// When a call may fail, and what each Problem then means. The claims about failures are written in
// these terms, which are never compiled.
part of routes

spec fn have_own_names(resources: [Resource]) -> Bool {
  every j in 0..resources.size {
    every i in 0..j { resources[i].name != resources[j].name }
  }
}

spec fn Network.has_resource(self, name: Str) -> Bool {
  any resource in @resources { resource.name == name }
}

// Each of these says that an argument is wrong, and that the problem is the true report of that.

spec fn Network.is_bad_node(self, problem: Problem, node: Int) -> Bool {
  problem is :unknown_node(named) and named == node and not 0 <= node < @nodes.size
}

spec fn Network.is_bad_name(self, problem: Problem, name: Str) -> Bool {
  problem is :unknown_resource(named) and named == name and not @has_resource(name)
}

spec fn Network.is_bad_count(self, problem: Problem, numbers: [Int]) -> Bool {
  problem is :wrong_count(count)
    and count.expected == @resources.size
    and count.given == numbers.size
    and count.given != count.expected
}

spec fn Network.is_bad_start(self, problem: Problem, start: [Int]) -> Bool {
  problem is :start_past_cap(name) and any r, resource in @resources {
    resource.name == name and r < start.size and not resource.is_within_cap(start[r])
  }
}

spec fn Network.is_request(self, from: Int, to: Int, start: [Int]) -> Bool {
  0 <= from < @nodes.size
    and 0 <= to < @nodes.size
    and start.size == @resources.size
    and every r, resource in @resources { resource.is_within_cap(start[r]) }
}

// Whether a step keeps to every limit, but the named resource's entry wouldn't fit in Ints.
spec fn Network.overflows(self, name: Str, node: Size, before: [Int], changes: [Int]) -> Bool {
  @can_enter(node, before, changes) and any r in 0..@resources.size {
    @resources[r].name == name and @resources[r].overflows(before[r], changes[r], @stop(node, r))
  }
}

// Whether some path from the start keeps to every limit, and ends with such a step.
spec fn Network.can_overflow(self, name: Str, from: Size, start: [Int]) -> Bool {
  @overflows(name, from, start, @zeros()) or any path: List<Size> {
    @end_of(from, start, path) is some(end) and any edge in @edges {
      edge.from == end.node and @overflows(name, edge.to, end.amounts, edge.changes)
    }
  }
}
