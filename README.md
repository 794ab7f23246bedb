# routes
Finds the best trade-offs among routes that spend and refill several resources, such as time, money
and charge, while staying within limits at every step. It returns every route that no other beats,
each with a step-by-step ledger.

Add it to a Stet project with `stet add PATH/TO/THIS/FOLDER local/routes`, and then:

```stet
import local/routes { Network, Resource }

fn main() {
  resources = [
    Resource { name: "minutes", better: :lower },
    Resource { name: "euros", better: :lower, limit: 50 },
    Resource { name: "charge", better: :higher, limit: 0, cap: 60 },
  ]

  var network = Network.new(resources, node_count: 3)
  network.add_edge(0, 2, [50, 0, -45])  // The battery would die on this one.
  network.add_edge(0, 2, [70, 15, -35])
  network.add_edge(0, 1, [40, 0, -30])
  network.add_edge(1, 2, [45, 0, -30])
  network.set_refill(1, "charge", cap: 60, amount: 25)
  network.set_window(1, "minutes", low: 55, high: 90)

  found = match network.search(0, 2, start: [0, 0, 40], work_limit: 1_000_000) {
    :complete(all) => all
    :incomplete(so_far) => {
      Console.print("There may be better routes than these.")
      so_far
    }
  }

  for route in found {
    waited = route.ledger().sum(step => step.entries[0].waited)
    Console.print("{route.nodes()} ends with {route.totals}, and waits {waited} minutes")
  }
}
```
```text
[0, 2] ends with [70, 15, 5], and waits 0 minutes
[0, 1, 2] ends with [100, 0, 5], and waits 15 minutes
```

demo/main.stet plans a trip with a paid charger and a ferry, and prints the ledgers. Build it with
`stet build demo/main.stet -o tmp/demo`.

## How a step works
Amounts are Ints, listed in the order of the resources. Each step does this to each resource:

1. The edge's `change` is added. A gain beyond the resource's `cap` is `spilled`.
2. If the amount is on the good side of the node's window, such as too early, the route has `waited`
   until it's inside. If it's now past the window, or the resource's `limit`, the route is refused.
3. The resource is `refilled` as far as the refill's `cap`, by no more than its `amount`.

A ledger has a `Step` for each node visited, with an `Entry` for each resource, in which
`before + change - spilled == arrival` and `arrival + waited + refilled == after`.

To put a price on a refill, give it a node of its own, as the demo does. Bad input fails with a
`Problem`, except that `node_count`, `work_limit` and `edge_limit` are Sizes, so passing a negative
one is a panic in the caller.

## What matters at the goal
By default every resource counts, so a route that only arrives with more charge is returned too. To
say otherwise for one search, import `Choices`, `Counted` and `Finish`, and write:

```stet
choices = Choices.new(
  counting: [Counted { resource: "euros" }, Counted { resource: "minutes", grain: 60 }],
  finish: [Finish { resource: "charge", worst: 5 }],
)
outcome = network.search(0, 2, start: [0, 0, 40], choices: choices)
```

On the network above, that returns just `[100, 0, 5]`. Both routes take two hours once they're
rounded, and that one is cheaper. Either list can be left out.

- **`counting`** lists the resources that count, most important first. The others keep their limits,
  caps, windows and refills, and stay in the totals and ledgers, which are in the network's order.
- **A `grain`** hides small differences. Totals are compared after rounding to a multiple of it: up
  where lower is better, and down where higher is. It's 1 by default. Nothing else is rounded.
- **`finish`** gives the worst total that you accept of any resource, counted or not. It's
  inclusive. If no route meets it, there are no routes.

Of the routes that meet the finish, you get those that no other beats in the rounded counted totals.
They come best first by exact totals: those that count, in your order, and then the rest. Where
several round alike, you get the first of them.

A finish isn't the same as a window at the goal:

| | A finish | A window at the goal |
|-|-|-|
| Applies to | one search | every search of the network |
| Is judged | only where the route ends | on every visit |
| Sees the amount | after the goal's refill | before it |
| A route that misses it | may go on, say to a charger, and come back | is refused |

`Choices.new` fails with a `BadChoice` for an empty `counting`, a resource that's named twice in one
list, or a grain below 1. `search` fails with `:unknown_resource` for a name that the network lacks.

## Only so many legs
For "direct only" or "three legs at most", choose an `edge_limit`, which is the most edges that a
route may have:

```stet
outcome = network.search(0, 2, start: [0, 0, 40], choices: Choices.new(edge_limit: 1))
```

On the network above, that returns just `[70, 15, 5]`, since the free route has two edges. It can go
in the same `Choices.new` as `counting` and `finish`.

- It's inclusive, and an edge counts each time that it's taken. The start, waits and refills don't
  count, so 0 allows only staying put. A paid refill that has a node of its own does take its edges.
- The answer is chosen and ordered as usual, among the routes that are short enough. So it may have
  a route that a longer one would beat. If none is short enough, there are no routes.
- Fewer edges doesn't make a route better, and the count isn't in the totals or the ledger's
  entries. `route.edges().size` gives it.
- A route that has used all its edges costs no more work, and doesn't make a search incomplete.
- The search never needs a work limit, though it may have one. Give it one if the edge limit is huge
  and a loop may pay, since that loop is followed for as many laps as fit. Otherwise a high edge
  limit is quicker without one.

## The work limit
The number of trade-offs can grow exponentially. `work_limit` is the most times that a search may
try an edge from a partial route. If that cuts it short, it returns `:incomplete` with the best
routes that it had found. A higher limit never gives a worse answer, going by the rounded counted
totals.

So that it has something to show early, a search with a work limit also scouts for any one route
that meets the finish. That takes up to half of its tries until a route is found, and none after.
The scout goes by the fewest edges to the goal, so its route may be far from the best. It crosses
the benchmark's 90,000 nodes with chargers within a limit of 12,000.

There may still be no route:
- If the work limit is too low. Where no window, finish or resource's limit is in the way, three
  tries for each edge of the network are always enough, and far fewer usually are.
- If limits, windows or the finish block most ways to the goal. The scout may spend long near a
  blocked shortcut. And it only goes on from a node again with a new best there in some resource, or
  in edges if they're limited. So it can miss a route that needs a compromise, such as between a
  tight deadline and a tight budget. Across those 90,000 nodes, which take at least 598 edges,
  1,000,000 tries find a route with an edge limit of 700, and none with one of 620.

The work limit is optional, unless a loop of edges might improve a resource forever. A search
with neither a work limit nor an edge limit then fails with `:needs_work_limit`.

## What's fast and what's slow
A search sets aside a partial route that can't help, and is complete when only those are left:
- One from whose node no edges lead to the goal within the edge limit.
- One that some resource, taken alone, is sure to stop, by a limit, a window or the finish. So a
  tight deadline or budget is quick even at a far goal, and you're told at once if you're too late,
  or if the goal is beyond the battery's range.
- If no resource can improve, one that a route already found is as good as. If no counted resource
  can improve, one that such a route beats in what counts. So a near goal is usually quick, however
  large the network.
- If just one resource counts and it never improves, one that can't match the best route in it. So
  just the quickest route, or just the cheapest, is usually quick too.

An edge limit that's too high to matter takes from about the same time as none to about three times
as long, if there's no work limit and no loop pays. Once comparing edges begins to cost it, a search
takes turns with a trial that has no edge limit, and returns the trial's routes if that ends first
and they're all short enough. A tight edge limit gives the trial few turns.

These are still slow. Their times are on the benchmark's grid of 90,000 nodes, from corner to
corner, unless they say otherwise.
- **Many trade-offs at a far goal.** A looser deadline lets more through: where the quickest way
  takes 3,065 minutes, a limit of 3,200 takes 6 s, and 3,300 takes 17 s. With no limit, 22,500 nodes
  take 17 s. If two or more resources count, it makes little difference which, or what their grains
  are, since partial routes are still compared in every resource, exactly.
- **Just the best route, when something blocks or delays the best way by the edges alone.** The
  quickest among chargers, in three resources, takes 33 s. The cheapest within 5,000 minutes takes
  11 s. A goal two streets away that opens at minute 3,000 takes 22 s, with everything counting.
- **A resource that counts and can improve,** by an edge or a refill anywhere. A detour might then
  pay, so the search covers all that the start can reach within the limits. In three resources with
  chargers, a goal two streets away takes 10 s on 10,000 nodes. Leave charge out of `counting`, and
  give it a finish instead.
- **A goal that no one resource rules out.** If one way in to a near goal is too slow, and the other
  takes too much charge, learning that there are no routes takes 8 s on 10,000 nodes. A search may
  also miss that a resource is sure to stop a route, where many small gains or refills could add up.
- **Many partial routes that stay better in some counted resource** than every route to the goal, as
  when two resources count, the only way in has a toll, and the roads around the start are free.
- **Many that only tie with a route in what counts.** One of them might still win by its exact
  totals. That's when several resources count and their grains are very coarse. If just one counts,
  it's when the others make trade-offs, and the first of them can improve or often ties too.
- **An edge limit that only just matters, or that comes with a work limit.** Partial routes are then
  compared in edges too, which is like one more resource. In minutes and charge, the route has 624
  edges and takes 0.4 s. At most 620 edges takes 6 s, and at most 2,000 with a huge work limit takes
  7 s. On 360,000 nodes, a limit of ten edges too few had no answer after a minute.
- **An edge limit that ends a loop that pays.** With three resources, a limit of 10,000 takes 0.7 s,
  and one of 40,000 takes 11 s.

It often helps to give a tight edge limit, or to put a tight `limit` on a resource that every edge
spends. These are slow too:
- A few passes over the whole network prepare each search, and the work limit doesn't count them.
  Each resource with a limit, a finish or a window that closes adds one, or up to five if it can
  improve. On 1,000,000 nodes, a near goal takes 0.7 s, or 1.2 s with a battery. With no work or
  edge limit, the check for gaining loops can take a pass for each node, at worst.
- With four or more resources, or three that can all improve, each try gets slower as trade-offs
  pile up at a node. With four, 50,000 tries have taken over 20 s. So it does with three that count
  and never improve, if a grain is so fine that tens of thousands of routes remain.
- A loop that gains 1 on each lap is followed all the way to its cap. A cap of 10,000,000 takes 2
  GB.
- Where edges spend only resources that can improve, a node may be searched again for each such edge
  on the way to it. With one resource and refunds, 4,000 nodes have taken 800 MB, and a hilly grid
  of 250,000 nodes whose other resource is never spent has taken 8 s.

These times are from bench/main.stet, on one core:

| Network | Result | Time |
|-|-|-|
| A grid of 1,000,000 nodes, 1 resource | 1 route | 0.7 s |
| A grid of 10,000 nodes, 2 resources | 474 routes | 2.6 s |
| A grid of 3,600 nodes, 3 resources with chargers | 267 routes | 0.9 s |
| A grid of 90,000 nodes, 2 resources, a work limit of 1,000,000 | 48 routes, incomplete | 0.7 s |
| The same with 3 resources and chargers | 1 route, incomplete | 0.6 s |
| 90,000 nodes, 2 resources, at most 3,110 minutes | 46 routes | 0.6 s |
| The same with at most 3,064 minutes, which is too few | no routes | 0.1 s |
| The same with at most 3,200 cents instead | 42 routes | 0.3 s |
| The same with no limit, counting only minutes | 1 route | 0.05 s |
| The same, to a near goal with a finish that's too soon | no routes | 0.07 s |
| 90,000 nodes with chargers, to a near goal that's out of range | no routes | 0.05 s |
| 360,000 nodes, minutes and charge | 4 routes of 1,250 edges | 2.3 s |
| The same, with at most 2,000 edges | the same | 2.3 s |
| The same, with at most 1,250 | the same | 5.5 s |

These make choices on the grids of three resources with chargers:

| Search | Result | Time |
|-|-|-|
| Across 1,600 nodes, with no choices | 755 routes | 0.2 s |
| The same, counting minutes and cents | 85 routes | 0.2 s |
| The same, with grains of 5 and 20 | 14 routes | 0.2 s |
| To a goal two streets away, with no choices | 7 routes | 0.2 s |
| The same, counting minutes and cents | 1 route | under 0.01 s |
| The same goal, with everything counting and at most 4 edges | 2 routes | under 0.01 s |
| Across 1,600 nodes, with at most 78 edges, the fewest that reach | 593 routes | 0.1 s |
| The same, with at most 1,000,000,000 | 755 routes | 0.2 s |
| Across 90,000 nodes, with a finish of 40 charge, and the work limit | 1 route, incomplete | 0.6 s |

## What's proved
These hold for every network, with any number of resources and any choices, whenever `search`
returns an answer. A partial route is one that the search has begun, and may yet extend.
- No returned route breaks a limit, a cap or a window at any point along it, and each meets the
  finish.
- No returned route has more edges than the edge limit, and no edge is tried from a partial route
  that has used them all, except by a trial, which only a search with no work limit has.
- Every ledger goes from the start to the goal along real edges, records each step as described
  above, and adds up exactly, from the starting amounts to the route's totals. `Route.nodes` and
  `Route.edges` agree with it.
- No returned route beats or ties another in the rounded counted totals. They come best first by
  exact totals: those that count, in the caller's order, and then the rest.
- A partial route is dropped as beaten only when another at that node is at least as good in every
  resource, and, with an edge limit, has no more edges. It's always dropped if the search has
  already kept such a one there. The scout skips more than that, but only in its own hunt. A trial
  doesn't compare edges, and its routes are only returned if they're all short enough.
- A complete search misses nothing. Take any way to the goal, loops included, that keeps to the
  limits and windows, is short enough and meets the finish. You get a route that's at least as good:
  - With no `counting`, it's at least as good in every resource.
  - Otherwise it's at least as good in every rounded counted total, and so never a whole grain
    worse. If the two round alike, its exact totals are the same or come first in the order above.
- An incomplete search holds nothing back. It makes that same promise for each such way to the goal
  that it or its scout tried.
- A search tries no more edges than its work limit, counting the scout's, and is incomplete only if
  it reached that limit.

These are proved too, about when a call fails. In each case, what the failure says is true.
- `Network.new`, `Choices.new`, `add_edge`, `set_window` and `set_refill` fail exactly when their
  input is bad, and then change nothing. Otherwise they change just what they were asked to.
- `search` refuses an unknown node or resource, a wrong number of starting amounts, and a start past
  a cap.
- It fails with `:needs_work_limit` only if it has no work limit and no edge limit, and the start
  leads to a gaining loop. It always refuses such a search. A gaining loop is one whose edges add up
  to a gain in a resource with no cap, and spend no resource that has a limit and never improves.
  This goes by the edges alone: it counts a loop in a dead end, or one that a window would stop, and
  not one that only gains by refills.
- It fails with `:too_large` only if some path within the limits and the edge limit has a step that
  doesn't fit in an Int. It always does if it tries such a step, unless it has an edge limit and no
  work limit, where that's only tested, and a trial's steps don't count. It fails for nothing else.

The proofs take the claims of Stet's standard library as given, such as those of its sort, heap and
sorted map.

## What's only tested
- **A search ends.** The two facts behind that are proved: no gaining loop gets past the check, and
  no partial route is kept if an earlier one is as good. With an edge limit, the fact is that no
  route goes past it. The argument from those to an end is only written out, in loops.stet. Nor is
  it proved that the passes which prepare a search end.
- **No call panics.** Indexes, counters and a few facts that the code relies on are checked at run
  time, so a slip there would be a panic, and not a wrong answer.
- **Which edges a shortened search tries.** Tests check that it begins with those from the start,
  that it has a route early, how many tries the scout takes, and that a higher limit never gives a
  worse answer.
- **What can't help is set aside.** It's proved that doing so loses nothing, but only tested that
  it's always done. So is how little work just the best route takes, and how a trial takes turns.
- **A search that needs exactly its work limit is complete,** even if routes that have used all
  their edges are left.
- **Speed and memory.** A work limit is proved to bound the tries, and not the time that they take.
  Nothing bounds the tries of a search without one. Some take minutes, as described above.

| Tests | What they try |
|-|-|
| tests/model.tests | Small random networks, against a model that visits every reachable state, with and without a work limit |
| tests/random_choices.tests | Random choices and edge limits on those networks, against a model that picks from every reachable total, and what they set aside |
| tests/choices.tests | What counts, grains and a finish, by example, with rounding past the ends of an Int |
| tests/legs.tests | An edge limit, by example, with the work that it saves |
| tests/leeway.tests | Random limits, windows, finishes and refills, against a model of what each resource alone rules out |
| tests/one_counted.tests | How many tries just the best route takes, among random trade-offs and ties |
| tests/goal.tests | Dead ends, routes that are outdone, and first routes past paying loops |
| tests/grids.tests | A near goal and an early route, with and without choices, on the benchmark's grids |
| tests/loops.tests | Random loops in 2 to 4 resources, which a cap or another resource's limit may or may not end |
| tests/extremes.tests | Random amounts near the ends of an Int, against a model in 128 bits |
| tests/crowded.tests | Hundreds of trade-offs at a node, in 3 to 5 resources, against a plain search |
| tests/work.tests | How many tries a search needs among refunds, ties and dead ends, against a plain search in rounds |
| test/pace.stet | The time that checking for loops, comparing trade-offs and picking among them take, with 50,000 nodes or tries, and edge limits that don't matter |
| test/ordinary.stet | The built package, with tight limits, one resource counting and high edge limits, on grids of up to 360,000 nodes |
| test/large.stet | The built package, on a million nodes and on a million routes |
