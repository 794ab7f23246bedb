// Finds the best trade-offs among routes that spend and refill several resources, such as time,
// money and charge, while staying within limits at every step.

pub module

part network
part ledger
part choices
part search
part goal
part aside
part leeway
part scout
part trial
part shortlist
part rows
part order
part queue
part loops
part meaning
part refusals
part proofs/ledger
part proofs/choices
part proofs/goal
part proofs/aside
part proofs/leeway
part proofs/loops
part proofs/order
part proofs/queue
part proofs/rows
part proofs/scout
part proofs/search
part proofs/shortlist

import ./front { Front, is_as_good, rivals_remain }
import ./resources { Refill, Stop, Window, any_cost, better_stays_better, outside_stays_outside }

pub type Better = resources.Better
pub type Resource = resources.Resource
pub type Entry = resources.Entry

// A call that fails with one of these has changed nothing. Each Text is a resource's name.
pub type Problem =
  | repeated_resource(Text)
  | cap_past_limit(Text)
  | unknown_resource(Text)
  | unknown_node(Int)
  | wrong_count(Miscount)
  | empty_window
  | negative_refill
  | start_past_cap(Text)
  | too_large(Text)
  | needs_work_limit(Text)

// A list of changes or of starting amounts needs one number for each resource.
pub data Miscount { expected: Size, given: Size }

Problem is Shown {
  fn text(self) -> Text {
    match self {
      :repeated_resource(name) => "two resources are named {name}"
      :cap_past_limit(name) => "the cap on {name} is worse than its limit"
      :unknown_resource(name) => "no resource is named {name}"
      :unknown_node(node) => "there's no node {node}"
      :wrong_count(count) =>
        "expected a number for each of {count.expected} resources, but got {count.given}"
      :empty_window => "a window's low end is above its high end"
      :negative_refill => "a refill's amount is negative"
      :start_past_cap(name) => "the starting amount of {name} is beyond its cap"
      :too_large(name) => "an amount of {name} doesn't fit in an Int"
      :needs_work_limit(name) =>
        "a loop may improve {name} forever, so give it a cap or give the search a work_limit"
    }
  }
}

// Either way the routes keep to every limit, and none of them beats another. If the work limit cut
// the search short, they're the best that it had found, and it may have missed better ones.
pub type Outcome = complete(List<Route>) | incomplete(List<Route>)

// Returns the routes that no other beats, given the starting amount of each resource. They're in
// order of their totals, best first, and just one stands for all that have the same totals.
// `choices` can say which totals count for that, how coarsely, the worst that will do, and how many
// edges a route may have.
//
// `work_limit` is the most times that the search may try an edge from a partial route. It's
// needed if a loop could improve a resource forever, unless there's an edge limit.
pub fn Network.search(
  self,
  from: Int,
  to: Int,
  start: [Int],
  work_limit: Size? = none,
  choices: Choices = Choices {},
) -> Outcome fails Problem {
  // Then a trial may run too, whose tries are thrown away unless its routes are the answer.
  spec may_race = work_limit is none and choices.edge_limit is not none

  // Every route keeps to the limits, and has a true ledger.
  claim if succeeds and result is :complete(found) | :incomplete(found) {
    @has_node(from) and @has_node(to) and every route in found { @is_route(route, from, to, start) }
  }

  // No route has more edges than the caller allowed.
  claim if succeeds and result is :complete(found) | :incomplete(found) {
    every route in found { is_short_enough(route.edge_count(), choices.edge_limit) }
  }

  // Every route meets the finish. None beats or ties another, and they come best first.
  claim if succeeds
      and result is :complete(found) | :incomplete(found)
      and @criteria(choices) returns asked {
    @is_shortlist(asked.counted, found) and every route in found { asked.is_met(route.totals) }
  }

  // A complete search has a route that's as welcome as any path within the limits and the finish.
  claim if succeeds and result is :complete(found) and @criteria(choices) returns asked {
    every path: List<Size> {
      if is_short_enough(path.size, choices.edge_limit) {
        @answers_for(asked, found, to, @end_of(from, start, path))
      }
    }
  }

  // Even a shortened search has a route that's as welcome as each way to the goal that it tried,
  // and as staying put if it starts there.
  claim if succeeds
      and not may_race
      and result is :complete(found) | :incomplete(found)
      and @criteria(choices) returns asked {
    @answers_for(asked, found, to, @end_of(from, start, []))
      and every Search.extend(earlier, parent, id) returned _ {
        @answers_for(asked, found, to, earlier.tried(parent, id))
      }
      and every Scout.extend(earlier, via) returned _ {
        @answers_for(asked, found, to, earlier.tried(via))
      }
  }

  // The work limit is never passed, and a search is only cut short once it has been reached.
  claim if work_limit is some(limit) { tries() <= limit }
  claim if succeeds and result is :incomplete(_) { work_limit is some(limit) and tries() == limit }

  // It refuses a bad request, a step that's too large, and a gaining loop that no limit ends.
  claim if succeeds { @is_request(from, to, start) and @knows(choices) }
  claim if succeeds and not may_race { Network.enter never failed }

  // With a trial too, it fails if any step but the trial's is too large. Just these functions take
  // steps, and each claims that it only succeeds if they all fit.
  claim never uses Network.enter except [Search.new, Search.advance, Search.answer]
  claim if succeeds { Search.new never failed and Search.answer never failed }
  claim if succeeds {
    every Search.advance(search, _) failed _ { may_race and search.has_no_edge_limit() }
  }

  claim if succeeds and work_limit is none and choices.edge_limit is none {
    every r in 0..@resources.size { not @may_gain_forever(from, r) }
  }

  // It fails for nothing else, and what its Problem says is true.
  claim if fails problem {
    match problem {
      :too_large(name) =>
        @is_request(from, to, start) and @can_overflow(name, from, start, choices.edge_limit)
      :needs_work_limit(name) => @is_request(from, to, start)
        and work_limit is none
        and choices.edge_limit is none
        and any r, resource in @resources { resource.name == name and @may_gain_forever(from, r) }
      else => @is_bad_node(problem, from)
        or @is_bad_node(problem, to)
        or @is_bad_count(problem, start)
        or @is_bad_start(problem, start)
        or @is_bad_choice(problem, choices)
    }
  }

  @check_start(from, start)
  @check_node(to)
  criteria = @criteria(choices)
  if work_limit is none and choices.edge_limit is none { @check_gains_are_bounded(from) }

  goal = Goal.new(self, to, criteria)
  var search = Search.new(self, from, start, goal, Order.new(self, goal), work_limit)
  if work_limit is none and choices.edge_limit is not none and search.race_trial() is some(found) {
    return :complete(found)
  }

  search.run()
  if search.work.is_cut_short { :incomplete(search.answer()) } else { :complete(search.answer()) }
}
