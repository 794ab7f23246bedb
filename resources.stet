// What one step of a route does to one resource.
//
// A limit only ever stands on a resource's bad side. On its good side the amount is held back
// instead, by a cap or a wait. So starting a step with a better amount never ends it with a worse
// one, which is what makes it safe to drop a partial route that another one beats.

pub type Better = lower | higher

pub data Resource {
  name: Text,
  better: Better,
  // The worst amount that a route may have at any point, such as a budget or an empty battery.
  limit: Int? = none,
  // The best amount that a route can hold, such as a full battery. A gain beyond it is spilled.
  cap: Int? = none,
}

// The amounts that a route may arrive with, ends included. A route that misses on the bad side is
// refused, and one that misses on the good side waits until it's inside.
internal data Window { low: Int? = none, high: Int? = none }

internal fn Window.closes(self, better: Better) -> Int? {
  if better is :lower { @high } else { @low }
}

fn Window.opens(self, better: Better) -> Int? {
  if better is :lower { @low } else { @high }
}

internal type Gain = Int where it >= 0

// Improves a resource as far as `cap`, but by no more than `amount` on each visit.
internal data Refill { cap: Int, amount: Gain? = none }

// What a node does to one resource.
internal data Stop { window: Window = Window {}, refill: Refill? = none }

// One resource's line in a ledger. The numbers are signed, and they always add up:
//
//     before + change - spilled == arrival
//     arrival + waited + refilled == after
pub data Entry {
  before: Int,
  change: Int,
  spilled: Int,
  arrival: Int,
  waited: Int,
  refilled: Int,
  after: Int,
}

// A step is :too_large if it keeps to the limits, but a number in its entry doesn't fit in an Int.
internal type Verdict = allowed(Entry) | breaks_limit | too_large

internal fn Better.beats(self, a: i128, b: i128) -> Bool {
  if self is :lower { a < b } else { a > b }
}

// Turns an amount into a number that's better when it's lower. Unlike `-amount`, it can't overflow.
internal fn Better.cost(self, amount: Int) -> Int {
  if self is :lower { amount } else { -1 - amount }
}

// Returns the amount, or the bound if the amount is better than that.
fn Better.held_back(self, amount: i128, bound: Int?) -> i128 {
  if bound is some(best) and @beats(amount, best) { best } else { amount }
}

fn Better.is_past(self, amount: i128, bound: Int?) -> Bool {
  bound is some(worst) and @beats(worst, amount)
}

internal fn Resource.is_past_cap(self, amount: Int) -> Bool {
  @cap is some(cap) and @better.beats(amount, cap)
}

// Travels an edge, waits for the window at its end, and then takes the refill there.
internal inline fn Resource.step(self, before: Int, change: Int, stop: Stop) -> Verdict {
  claim (result is :breaks_limit) == not @allows(before, change, stop)
  claim (result is :too_large)
    == (@allows(before, change, stop) and @overflows(before, change, stop))
  claim if result is :allowed(entry) { @records(entry, before, change, stop) }
  claim if result is :allowed(entry) { entry.adds_up() and @is_safe(entry, stop) }

  (opens, closes) = (stop.window.opens(@better), stop.window.closes(@better))
  moved = i128(before) + change
  arrival = @better.held_back(moved, @cap)
  ready = @better.held_back(arrival, opens)

  // Waiting never helps and a refill never hurts, so this is the step's worst point.
  if @better.is_past(ready, @limit) or @better.is_past(ready, closes) { return :breaks_limit }

  after = if stop.refill is some(refill) { @refilled(ready, refill) } else { ready }
  spilled = moved - arrival
  waited = ready - arrival
  refilled = after - ready
  if not (fits(spilled) and fits(arrival) and fits(waited) and fits(refilled)) { return :too_large }

  :allowed(Entry {
    before,
    change,
    spilled: Int(spilled),
    arrival: Int(arrival),
    waited: Int(waited),
    refilled: Int(refilled),
    after: Int(after),
  })
}

fn Resource.refilled(self, ready: i128, refill: Refill) -> i128 {
  full = @better.held_back(refill.cap, @cap)
  if not @better.beats(full, ready) { return ready }
  amount = refill.amount else return full
  if @better is :lower { max(ready - amount, full) } else { min(ready + amount, full) }
}

fn fits(number: i128) -> Bool { Int.min_value() <= number <= Int.max_value() }

// The next few take a step backward, from the highest cost that it may end with to the highest that
// it may start with. They may allow too much, but never too little.

// As a highest cost, this rules nothing out, not even a number that's too large for an Int.
internal const any_cost = Int.max_value()

internal fn Better.cost_or_any(self, bound: Int?) -> Int {
  if bound is some(worst) { @cost(worst) } else { any_cost }
}

// Returns the highest cost that a route may reach a node with, or none if even the best won't do.
internal fn Resource.worst_arrival(self, stop: Stop, worst_after: Int) -> Int? {
  claim never panics

  worst_ready = if stop.refill is some(refill) {
    @worst_to_refill(refill, worst_after)
  } else {
    worst_after
  }

  closes = stop.window.closes(@better)
  worst = min(worst_ready, min(@better.cost_or_any(@limit), @better.cost_or_any(closes)))
  if @cap is some(cap) and @better.cost(cap) > worst { return none }
  if stop.window.opens(@better) is some(opens) and @better.cost(opens) > worst { return none }
  worst
}

fn Resource.worst_to_refill(self, refill: Refill, worst_after: Int) -> Int {
  full = Int(@better.held_back(refill.cap, @cap))
  if @better.cost(full) > worst_after { return worst_after }
  amount = refill.amount else return any_cost
  worst_after.checked_add(amount) else any_cost
}

// Returns the highest cost that a route may set out along an edge with.
internal fn Better.worst_before(self, change: Int, worst_arrival: Int) -> Int {
  claim never panics

  if worst_arrival == any_cost { return any_cost }
  worst = if self is :lower { i128(worst_arrival) - change } else { i128(worst_arrival) + change }
  Int(worst.clamp(Int.min_value(), any_cost))
}

// The claims are written in terms of these definitions, whose arithmetic is exact.

internal spec fn Resource.is_no_worse(self, a: Int, b: Int) -> Bool {
  if @better is :lower { a <= b } else { a >= b }
}

spec fn Resource.on_arrival(self, before: Int, change: Int) -> Int {
  cap = @cap else return before + change
  if @better is :lower { max(before + change, cap) } else { min(before + change, cap) }
}

spec fn Resource.after_waiting(self, before: Int, change: Int, window: Window) -> Int {
  arrival = @on_arrival(before, change)
  if @better is :lower and window.low is some(low) { return max(arrival, low) }
  if @better is :higher and window.high is some(high) { return min(arrival, high) }
  arrival
}

spec fn Resource.is_within_limit(self, amount: Int) -> Bool {
  if @limit is some(limit) { @is_no_worse(amount, limit) }
}

internal spec fn Resource.is_within_cap(self, amount: Int) -> Bool {
  if @cap is some(cap) { @is_no_worse(cap, amount) }
}

// Whether some amount is within both the limit and the cap.
internal spec fn Resource.has_room(self) -> Bool {
  if @cap is some(cap) { @is_within_limit(cap) }
}

spec fn Window.holds(self, amount: Int) -> Bool {
  (if @low is some(low) { low <= amount }) and (if @high is some(high) { amount <= high })
}

// Whether a step keeps to the resource's limit and the node's window.
internal spec fn Resource.allows(self, before: Int, change: Int, stop: Stop) -> Bool {
  ready = @after_waiting(before, change, stop.window)
  @is_within_limit(ready) and stop.window.holds(ready)
}

// The amount that a step ends with.
internal spec fn Resource.after(self, before: Int, change: Int, stop: Stop) -> Int {
  ready = @after_waiting(before, change, stop.window)
  refill = stop.refill else return ready
  if @better is :lower {
    room = max(0, ready - max(refill.cap, @cap else refill.cap))
    ready - min(room, refill.amount else room)
  } else {
    room = max(0, min(refill.cap, @cap else refill.cap) - ready)
    ready + min(room, refill.amount else room)
  }
}

// Whether a step's entry would need a number that doesn't fit in an Int.
internal spec fn Resource.overflows(self, before: Int, change: Int, stop: Stop) -> Bool {
  arrival = @on_arrival(before, change)
  ready = @after_waiting(before, change, stop.window)
  after = @after(before, change, stop)
  not (is_int(before + change - arrival)
    and is_int(arrival)
    and is_int(ready - arrival)
    and is_int(after - ready)
    and is_int(after))
}

spec fn is_int(number: Int) -> Bool { -(1 << 63) <= number < 1 << 63 }

// Whether an entry is the true record of a step.
internal spec fn Resource.records(
  self,
  entry: Entry,
  before: Int,
  change: Int,
  stop: Stop,
) -> Bool {
  entry.before == before
    and entry.change == change
    and entry.arrival == @on_arrival(before, change)
    and entry.arrival + entry.waited == @after_waiting(before, change, stop.window)
    and entry.after == @after(before, change, stop)
}

internal spec fn Entry.adds_up(self) -> Bool {
  @before + @change - @spilled == @arrival and @arrival + @waited + @refilled == @after
}

// Whether every amount that an entry shows is between the limit and the cap, and the node was
// entered inside its window. This doesn't depend on how a step is worked out.
internal spec fn Resource.is_safe(self, entry: Entry, stop: Stop) -> Bool {
  @is_in_range(entry.arrival)
    and @is_in_range(entry.arrival + entry.waited)
    and @is_in_range(entry.after)
    and stop.window.holds(entry.arrival + entry.waited)
}

spec fn Resource.is_in_range(self, amount: Int) -> Bool {
  @is_within_limit(amount) and @is_within_cap(amount)
}

// Having more in hand never rules a step out, and never leaves less after it.
internal proof fn better_stays_better(resource: Resource, a: Int, b: Int, change: Int, stop: Stop) {
  require resource.is_no_worse(a, b), resource.allows(b, change, stop)

  claim resource.allows(a, change, stop)
  claim resource.is_no_worse(resource.after(a, change, stop), resource.after(b, change, stop))
}

// Whether an amount's cost is no higher than the worst that will do.
internal spec fn Better.is_within(self, amount: Int, worst: Int?) -> Bool {
  worst is some(most)
    and (most == any_cost or (if self is :lower { amount } else { -1 - amount }) <= most)
}

// Whether `worst_before` allows all that taking a step backward from `worst_after` does.
internal spec fn Resource.passes_back(
  self,
  change: Int,
  stop: Stop,
  worst_after: Int?,
  worst_before: Int?,
) -> Bool {
  if worst_after is some(after)
      and is_int(after)
      and is_int(change)
      and @worst_arrival(stop, after) is some(arrival) {
    worst_before is some(before) and before >= @better.worst_before(change, arrival)
  }
}

// Taking a step backward never allows too little.
internal proof fn outside_stays_outside(
  resource: Resource,
  before: Int,
  change: Int,
  stop: Stop,
  worst_after: Int?,
  worst_before: Int?,
) {
  require resource.passes_back(change, stop, worst_after, worst_before)
  require is_int(change), is_int(worst_after else 0), is_int(worst_before else 0)
  require resource.allows(before, change, stop)
  claim if resource.better.is_within(resource.after(before, change, stop), worst_after) {
    resource.better.is_within(before, worst_before)
  }
}
