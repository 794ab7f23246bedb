// What matters to a caller at the goal.
part of routes

// A resource that counts at the goal. There its totals are compared after rounding to a multiple of
// `grain`, toward the worse side.
pub data Counted { resource: Text, grain: Int = 1 }

// The worst total of a resource that a route may end with, after the goal's refill. Unlike a
// window, it doesn't stop a route from passing through the goal and coming back.
pub data Finish { resource: Text, worst: Int }

// These only name resources, so they suit any network that has those.
pub type Choices {
  counting: List<Counted> = [],
  finish: List<Finish> = [],
  edge_limit: Size? = none,
}
  claim every each in @counting { each.grain >= 1 }

// Each Text is a resource's name. An unknown one is a Problem, which `search` reports.
pub type BadChoice =
  | nothing_counts
  | counted_twice(Text)
  | grain_below_one(Text)
  | repeated_finish(Text)

BadChoice is Shown {
  fn text(self) -> Text {
    match self {
      :nothing_counts => "the list of what counts is empty"
      :counted_twice(name) => "the list of what counts names {name} twice"
      :grain_below_one(name) => "the grain of {name} is below 1"
      :repeated_finish(name) => "the finish names {name} twice"
    }
  }
}

// `counting` is in order of importance. Without it, every resource counts, in the network's order.
// `edge_limit` is the most edges that a route may have.
pub fn Choices.new(
  counting: [Counted]? = none,
  finish: [Finish] = [],
  edge_limit: Size? = none,
) -> Choices fails BadChoice {
  spec given = counting else []
  spec counted_names = given.map(each => each.resource)
  spec finish_names = finish.map(each => each.resource)

  claim succeeds
    == ((counting is none or given.size > 0)
      and are_distinct(counted_names)
      and (every each in given { each.grain >= 1 })
      and are_distinct(finish_names))
  claim if fails mistake {
    match mistake {
      :nothing_counts => counting is not none and given.is_empty()
      :counted_twice(name) => is_repeated(name, counted_names)
      :grain_below_one(name) => any each in given { each.resource == name and each.grain < 1 }
      :repeated_finish(name) => is_repeated(name, finish_names)
    }
  }

  claim if succeeds {
    result.counting == given and result.finish == finish and result.edge_limit == edge_limit
  }

  listed = counting else []
  if counting is not none and listed.is_empty() { fail :nothing_counts }
  if first_repeat(listed.map(each => each.resource)) is some(name) { fail :counted_twice(name) }
  if listed.first_where(each => each.grain < 1) is some(each) {
    fail :grain_below_one(each.resource)
  }

  if first_repeat(finish.map(each => each.resource)) is some(name) { fail :repeated_finish(name) }
  Choices { counting: listed, finish, edge_limit }
}

fn first_repeat(names: [Text]) -> Text? {
  claim if result is some(name) { is_repeated(name, names) } else { are_distinct(names) }

  var seen = Set<Text>()
  for at, name in names {
    invariant every other: Text {
      seen.has(other) == any i in 0..at { names[i] == other }
    }

    if not seen.add(name) { return name }
  }

  none
}

// Choices, as they apply to one network. Each `at` is a resource's position there. `counted` is
// empty if the caller gave no list, and then a search's own trade-offs are the answer.
type Criteria { counted: List<Measure>, finish: List<Bound>, edge_limit: Size? }

type Grain = Int where it >= 1
type Measure { at: Size, better: Better, grain: Grain }
type Bound { at: Size, better: Better, worst: Int }

fn Network.criteria(self, choices: Choices) -> Criteria fails Problem {
  claim succeeds == @knows(choices)
  claim if fails problem { @is_bad_choice(problem, choices) }
  claim if succeeds { result.follow(choices, self) }

  var counted = List<Measure>(), finish = List<Bound>()
  for each in choices.counting {
    at = @position_of(each.resource)
    counted.push(Measure { at, better: @resources[at].better, grain: each.grain })
  }

  for each in choices.finish {
    at = @position_of(each.resource)
    finish.push(Bound { at, better: @resources[at].better, worst: each.worst })
  }

  Criteria { counted, finish, edge_limit: choices.edge_limit }
}

fn Criteria.allows(self, edge_count: Int) -> Bool {
  claim result == is_short_enough(edge_count, @edge_limit)

  if @edge_limit is some(limit) { edge_count <= limit } else { true }
}

fn Criteria.accepts(self, totals: [Int]) -> Bool {
  claim result == @is_met(totals)

  not @finish.any(bound => bound.better.beats(bound.worst, totals[bound.at]))
}

// Turns a total into a number that's better when it's lower, and is the same for those that round
// alike. It counts in grains, since the rounded total itself may not fit in an Int.
fn Measure.grade(self, totals: [Int]) -> Int {
  claim result == @grade_of(totals)

  total = totals[@at]
  @better.cost(if @better is :lower { total.ceil_div(@grain) } else { total.floor_div(@grain) })
}

fn grades(counted: [Measure], totals: [Int]) -> List<Int> {
  claim result == grades_of(counted, totals)

  counted.map(measure => measure.grade(totals))
}

// Whether `a` beats `b` in the rounded counted totals.
fn outgrades(counted: [Measure], a: [Int], b: [Int]) -> Bool {
  claim result == rounds_better(counted, a, b)

  proof grades_compare_as_rounded(counted, a, b)
  counted.all(measure => measure.grade(a) <= measure.grade(b))
    and counted.any(measure => measure.grade(a) < measure.grade(b))
}
