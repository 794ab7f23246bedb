# routes
This package finds the best trade-offs among routes that spend and refill several resources, such as
time, money and charge. The cheapest route is useless if the battery dies halfway along it, so every
route keeps to your limits at every step. You get each route that no other beats, with a ledger that
shows what happened along the way.

## Running a search
In a Stet project, run `stet add PATH/TO/THIS/FOLDER local/routes`. If you have no project yet,
`stet new trip tool empty` makes one. Put this in src/main.stet, and then `stet run` prints the two
lines below it.

```stet
import local/routes { Network, Resource }

fn main() {
  resources = [
    Resource { name: "minutes", better: :lower },
    Resource { name: "euros", better: :lower, limit: 50 },
    Resource { name: "charge", better: :higher, limit: 0, cap: 60 },
  ]

  var network = Network.new(resources, node_count: 3)
  network.add_edge(0, 2, [50, 0, -45])  // The battery would die on this one.
  network.add_edge(0, 2, [70, 15, -35])
  network.add_edge(0, 1, [40, 0, -30])
  network.add_edge(1, 2, [45, 0, -30])
  network.set_refill(1, "charge", cap: 60, amount: 25)
  network.set_window(1, "minutes", low: 55, high: 90)

  found = match network.search(0, 2, start: [0, 0, 40], work_limit: 1_000_000) {
    :complete(all) => all
    :incomplete(so_far) => {
      Console.print("There may be better routes than these.")
      so_far
    }
  }

  for route in found {
    waited = route.ledger().sum(step => step.entries[0].waited)
    Console.print("{route.nodes()} ends with {route.totals}, and waits {waited} minutes")
  }
}
```
```text
[0, 2] ends with [70, 15, 5], and waits 0 minutes
[0, 1, 2] ends with [100, 0, 5], and waits 15 minutes
```

demo/main.stet plans a longer trip, with a paid charger and a ferry, and prints its ledgers.

## How a search works
A *partial route* is one that the search has begun, and may yet extend by another edge. The search
drops a partial route as *beaten* if another at the same node is at least as good in every resource.
It *sets aside* one that can't lead to a worthwhile route, such as one that's sure to be too late.

Amounts are Ints, listed in the order of the resources. Each step does this to each resource:
1. The edge's `change` is added. A gain beyond the resource's `cap` is `spilled`.
2. If the amount is on the good side of the node's window, such as too early, the route has `waited`
   until it's inside. If it's now past the window, or the resource's `limit`, the route is refused.
3. The resource is `refilled` as far as the refill's `cap`, by no more than its `amount`. A refill
   is automatic and free, so to put a price on one, give it a node of its own, as the demo does.

A ledger has a `Step` for each node visited, with an `Entry` for each resource, in which
`before + change - spilled == arrival` and `arrival + waited + refilled == after`.

Bad input fails with a `Problem`. But `node_count`, `work_limit` and `edge_limit` are Sizes, so
passing a negative one is a panic in the caller.

## Choosing what matters
By default every resource counts, so a route that only arrives with more charge is returned too. To
say otherwise for one search, import `Choices`, `Counted` and `Finish`. Each choice is optional.

```stet
choices = Choices.new(
  counting: [Counted { resource: "euros" }, Counted { resource: "minutes", grain: 60 }],
  finish: [Finish { resource: "charge", worst: 5 }],
  edge_limit: 2,
)
outcome = network.search(0, 2, start: [0, 0, 40], choices: choices)
```

On the network above, that returns just `[100, 0, 5]`. Both routes take two hours once they're
rounded, and that one is cheaper. With `edge_limit: 1`, it returns just `[70, 15, 5]`.

- **`counting`** lists the resources that count, most important first. The others keep their limits,
  caps, windows and refills, and stay in the totals and ledgers.
- **A `grain`** hides small differences. Totals are compared after rounding to a multiple of it,
  toward the worse side. It's 1 by default, and nothing else is rounded.
- **`finish`** gives the worst total that you accept of any resource, counted or not, and is
  inclusive. Unlike a window, it's judged only where a route ends, after the goal's refill. So a
  route that misses it may go on, say to a charger, and come back.
- **`edge_limit`** is the most edges that a route may have. An edge counts each time that it's
  taken, and the start, waits and refills don't. Fewer edges doesn't make a route better or break a
  tie, and the count is in no total or entry. `route.edges().size` gives it.

One route *beats* another if its rounded counted totals are all at least as good, and one is better.
Of the routes that meet the finish and are short enough, you get those that no other beats, and
there may be none. They come best first by exact totals: those that count, in your order, and then
the rest, in the network's. Where several round alike, you get the first of them.

`Choices.new` fails with a `BadChoice` for an empty `counting`, a resource that's named twice in one
list, or a grain below 1. `search` fails with `:unknown_resource` for a name that the network lacks.

## Limiting the work
The number of trade-offs can grow exponentially, and some searches take minutes. SPEED.md says which
are quick and which are slow, with their times.

`work_limit` is the most times that a search may try an edge from a partial route. If that cuts it
short, it returns `:incomplete`, and chooses as usual among the routes that it had found. So that it
has something to show early, such a search also sends a *scout* to find any one route that meets the
finish. That takes up to half of its tries until a route is found, and none after. The scout goes by
the fewest edges, so its route may be far from the best, and it may find none.

A search needs a work limit or an edge limit if the start leads to a *gaining loop*, and with
neither it fails with `:needs_work_limit`. Such a loop's edges add up to a gain in a resource with
no cap, and spend no resource that has a limit and never improves. This goes by the edges alone, so
it counts a loop in a dead end, or one that a window would stop, and not one that only gains by
refills. With just an edge limit, such a loop is followed for as many laps as fit.

Where no loop pays, a high edge limit is quicker without a work limit. The search may then take
turns with a *trial*, which is the same search with no edge limit. If the trial ends first, and its
routes are all short enough, they're the answer.

## What's proved
These hold for every network, with any resources and any choices, whenever `search` returns.
- No returned route breaks a limit, a cap or a window at any point along it, and each meets the
  finish.
- No returned route has more edges than the edge limit. Only a trial ever tries an edge from a
  partial route that has used them all.
- Every ledger goes from the start to the goal along real edges, records each step as described
  above, and adds up exactly, from the starting amounts to the route's totals. `Route.nodes` and
  `Route.edges` agree with it.
- No returned route beats or ties another in the rounded counted totals, and they're in order.
- A partial route is dropped as beaten exactly when the search has kept another at that node that's
  at least as good in every resource, and, with an edge limit, has no more edges. The scout skips
  more than that, but only in its own hunt. A trial doesn't compare edges.
- A complete search misses nothing. Take any way to the goal, loops included, that keeps to the
  limits and windows, is short enough and meets the finish. You get a route that's at least as good:
  - With no `counting`, it's at least as good in every resource.
  - Otherwise it's at least as good in every rounded counted total, and so never a whole grain
    worse. If the two round alike, its exact totals are the same or come first in the order above.
- An incomplete search holds nothing back. It makes that same promise for each such way to the goal
  that it or its scout tried.
- A search tries no more edges than its work limit, counting the scout's, and is incomplete only if
  it reached that limit.

These are proved too, about when a call fails. In each case, what the failure says is true.
- `Network.new`, `Choices.new`, `add_edge`, `set_window` and `set_refill` fail exactly when their
  input is bad, and then change nothing. Otherwise they change just what they were asked to.
- `search` refuses an unknown node or resource, a wrong number of starting amounts, and a start past
  a cap. It fails with `:needs_work_limit` just when a gaining loop calls for that, as described.
- It fails with `:too_large` only if some path within the limits and the edge limit has a step that
  doesn't fit in an Int. It always does if it tries such a step, except that a trial's steps don't
  count. It fails for nothing else.

The proofs take the claims of Stet's standard library as given, such as those of its sort and heap.

## What's only tested
- **A search ends.** It's proved that no gaining loop gets past the check, that no partial route is
  kept if an earlier one is as good, and that no route passes an edge limit. The argument from those
  to an end is only written out, in loops.stet. Nor is it proved that preparing a search ends.
- **No call panics.** Indexes, counters and a few facts that the code relies on are checked at run
  time, so a slip there would be a panic, and not a wrong answer.
- **A shortened search spends its work well.** It begins with the edges from the start and has a
  route early, its scout keeps to its share, and a higher limit never gives a worse answer.
- **What can't help is set aside.** It's proved that doing so loses nothing, but only tested that
  it's always done. So is how little work just the best route takes, and how a trial takes turns.
- **A search that needs exactly its work limit is complete,** even if routes that have used all
  their edges are left.
- **Ordinary searches are quick.** A work limit is proved to bound the tries, and not the time or
  memory that they take. Nothing bounds the tries of a search without one.

The tests in tests/ try examples, and compare random searches with the plain model in worlds.tests.
Each file begins by saying what it covers. The scripts in test/ run the first example above, and
searches of up to a million nodes, through the built package.

## Changing the package
NOTES.md has the rules that must always hold, and the finer ones that this page leaves out. To check
a change, run `stet prove --thorough`, and then `stet test --thorough --scripts`.

| To find | Read |
|-|-|
| The public call and its claims, and what their terms mean | routes.stet, meaning.stet, refusals.stet |
| Networks, choices, one step and ledgers | network.stet, choices.stet, resources.stet, ledger.stet |
| What's worked out before a search | goal.stet, leeway.stet, loops.stet |
| The search's step, and which partial route goes next | search.stet, order.stet, queue.stet |
| How partial routes are compared | rows.stet, front.stet, staircase.stet |
| Why one is set aside | aside.stet |
| The scout and the trial | scout.stet, trial.stet |
| How the routes to return are picked | shortlist.stet |
