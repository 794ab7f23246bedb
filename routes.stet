// Finds the best trade-offs among routes that spend and refill several resources, such as time,
// money and charge, while staying within limits at every step.

pub module

part network
part ledger
part choices
part search
part goal
part aside
part leeway
part scout
part trial
part shortlist
part rows
part order
part queue
part loops
part meaning
part refusals
part proofs/ledger
part proofs/choices
part proofs/goal
part proofs/aside
part proofs/leeway
part proofs/loops
part proofs/order
part proofs/queue
part proofs/rows
part proofs/scout
part proofs/search
part proofs/shortlist

import ./front { Front, is_as_good, rivals_remain }
import ./resources { Refill, Stop, Window, any_cost, better_stays_better, outside_stays_outside }

pub type Better = resources.Better
pub type Resource = resources.Resource
pub type Entry = resources.Entry

// A call that fails with one of these has changed nothing. Each Text is a resource's name.
pub type Problem =
  | repeated_resource(Text)
  | cap_past_limit(Text)
  | unknown_resource(Text)
  | unknown_node(Int)
  | wrong_count(Miscount)
  | empty_window
  | negative_refill
  | start_past_cap(Text)
  | too_large(Text)
  | needs_work_limit(Text)

// A list of changes or of starting amounts needs one number for each resource.
pub data Miscount { expected: Size, given: Size }

Problem is Shown {
  fn text(self) -> Text {
    match self {
      :repeated_resource(name) => "two resources are named {name}"
      :cap_past_limit(name) => "the cap on {name} is worse than its limit"
      :unknown_resource(name) => "no resource is named {name}"
      :unknown_node(node) => "there's no node {node}"
      :wrong_count(count) =>
        "expected a number for each of {count.expected} resources, but got {count.given}"
      :empty_window => "a window's low end is above its high end"
      :negative_refill => "a refill's amount is negative"
      :start_past_cap(name) => "the starting amount of {name} is beyond its cap"
      :too_large(name) => "an amount of {name} doesn't fit in an Int"
      :needs_work_limit(name) =>
        "a loop may improve {name} forever, so give it a cap or give the search a work_limit"
    }
  }
}
