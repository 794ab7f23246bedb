// Why picking among a search's exact trade-offs gives the answer that a caller chose.
//
// Amounts that are at least as good in every resource meet any finish that the others do, round at
// least as well, and rank no later. So nothing that's dropped as beaten would have been picked.
part of routes

spec fn Criteria.suits(self, network: Network) -> Bool {
  network.has_measures(@counted) and every bound in @finish {
    bound.at < network.resources.size and bound.better == network.resources[bound.at].better
  }
}

spec fn Network.has_measures(self, counted: [Measure]) -> Bool {
  every measure in counted {
    measure.at < @resources.size and measure.better == @resources[measure.at].better
  }
}

spec fn Measure.grade_of(self, totals: [Int]) -> Int {
  opaque
  total = totals.get(@at) else 0
  if @better is :lower { total.ceil_div(@grain) } else { -1 - total.floor_div(@grain) }
}

spec fn grades_of(counted: [Measure], totals: [Int]) -> [Int] {
  claim result.size == counted.size
  claim every i in 0..counted.size { result[i] == counted[i].grade_of(totals) }

  counted.map(measure => measure.grade_of(totals))
}

spec fn rounds_better(counted: [Measure], a: [Int], b: [Int]) -> Bool {
  rounds_as_well(counted, a, b) and not rounds_as_well(counted, b, a)
}

proof fn grades_compare_as_rounded(counted: [Measure], a: [Int], b: [Int]) {
  claim is_as_good(grades_of(counted, a), grades_of(counted, b)) == rounds_as_well(counted, a, b)
}

proof fn better_rounds_as_well(network: Network, counted: [Measure], a: [Int], b: [Int]) {
  require network.has_measures(counted)
  require every measure in counted {
    measure.at < a.size
      and measure.at < b.size
      and network.resources[measure.at].is_no_worse(a[measure.at], b[measure.at])
  }

  claim every measure in counted { measure.rounds_as_well(a, b) }
}

proof fn better_is_as_welcome(network: Network, criteria: Criteria, a: [Int], b: [Int]) {
  require criteria.suits(network), network.is_no_worse(a, b)
  claim if criteria.is_met(b) { criteria.is_met(a) }
  claim rounds_as_well(criteria.counted, a, b)
  claim network.is_as_welcome(criteria.counted, a, b)
}

proof fn welcome_passes_on(network: Network, counted: [Measure], a: [Int], b: [Int], c: [Int]) {
  require network.is_as_welcome(counted, a, b), network.is_as_welcome(counted, b, c)
  claim network.is_as_welcome(counted, a, c)
}

// Whether each of the routes that meets the finish has a picked one that's as welcome.
spec fn Network.stand_in_for(self, criteria: Criteria, picked: [Route], all: [Route]) -> Bool {
  every route in all {
    if criteria.is_met(route.totals) { @has_as_welcome(criteria.counted, picked, route.totals) }
  }
}

// If `found` meets the finish and a route is as good, then a picked one will do for whatever
// `found` would.
proof fn picked_will_do(
  network: Network,
  criteria: Criteria,
  picked: [Route],
  all: [Route],
  found: [Int],
  other: [Int],
) {
  require criteria.suits(network), network.stand_in_for(criteria, picked, all)
  require criteria.is_met(found), network.is_as_welcome(criteria.counted, found, other)
  require any route in all { network.is_no_worse(route.totals, found) }
  claim network.has_as_welcome(criteria.counted, picked, other)

  if all.first_where(route => network.is_no_worse(route.totals, found)) is some(route) {
    better_is_as_welcome(network, criteria, route.totals, found)
    welcome_passes_on(network, criteria.counted, route.totals, found, other)
  }
}

proof fn picked_answer(
  network: Network,
  criteria: Criteria,
  picked: [Route],
  all: [Route],
  to: Int,
) {
  require criteria.suits(network), network.stand_in_for(criteria, picked, all)
  claim every end: Position {
    if end.node == to and criteria.is_met(end.amounts) and network.accounts_for(all, to, end) {
      network.has_as_welcome(criteria.counted, picked, end.amounts)
    }
  } by {
    picked_will_do(network, criteria, picked, all, end.amounts, end.amounts)
  }
}
