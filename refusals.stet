// When a call may fail, and what each Problem then means. The claims about failures are written in
// these terms, which are never compiled.
part of routes

spec fn have_own_names(resources: [Resource]) -> Bool {
  every j in 0..resources.size {
    every i in 0..j { resources[i].name != resources[j].name }
  }
}

spec fn Network.has_resource(self, name: Str) -> Bool {
  any resource in @resources { resource.name == name }
}

// Each of these says that an argument is wrong, and that the problem is the true report of that.

spec fn Network.is_bad_node(self, problem: Problem, node: Int) -> Bool {
  problem is :unknown_node(named) and named == node and not 0 <= node < @nodes.size
}

spec fn Network.is_bad_name(self, problem: Problem, name: Str) -> Bool {
  problem is :unknown_resource(named) and named == name and not @has_resource(name)
}

spec fn Network.is_bad_count(self, problem: Problem, numbers: [Int]) -> Bool {
  problem is :wrong_count(count)
    and count.expected == @resources.size
    and count.given == numbers.size
    and count.given != count.expected
}
