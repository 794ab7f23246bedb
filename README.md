# routes
Finds the best trade-offs among routes that spend and refill several resources, such as time, money
and charge, while staying within limits at every step. It returns every route that no other beats,
each with a step-by-step ledger.

Add it to a Stet project with `stet add PATH/TO/THIS/FOLDER local/routes`, and then:

```stet
import local/routes { Network, Resource }

fn main() {
  resources = [
    Resource { name: "minutes", better: :lower },
    Resource { name: "euros", better: :lower, limit: 50 },
    Resource { name: "charge", better: :higher, limit: 0, cap: 60 },
  ]

  var network = Network.new(resources, node_count: 3)
  network.add_edge(0, 2, [50, 0, -45])  // The battery would die on this one.
  network.add_edge(0, 2, [70, 15, -35])
  network.add_edge(0, 1, [40, 0, -30])
  network.add_edge(1, 2, [45, 0, -30])
  network.set_refill(1, "charge", cap: 60, amount: 25)
  network.set_window(1, "minutes", low: 55, high: 90)

  found = match network.search(0, 2, start: [0, 0, 40], work_limit: 1_000_000) {
    :complete(all) => all
    :incomplete(so_far) => {
      Console.print("There may be better routes than these.")
      so_far
    }
  }

  for route in found {
    waited = route.ledger().sum(step => step.entries[0].waited)
    Console.print("{route.nodes()} ends with {route.totals}, and waits {waited} minutes")
  }
}
```
```text
[0, 2] ends with [70, 15, 5], and waits 0 minutes
[0, 1, 2] ends with [100, 0, 5], and waits 15 minutes
```

demo/main.stet plans a trip with a paid charger and a ferry, and prints the ledgers. Build it with
`stet build demo/main.stet -o tmp/demo`.

## How a step works
Amounts are Ints, listed in the order of the resources. Each step does this to each resource:

1. The edge's `change` is added. A gain beyond the resource's `cap` is `spilled`.
2. If the amount is on the good side of the node's window, such as too early, the route has `waited`
   until it's inside. If it's now past the window, or the resource's `limit`, the route is refused.
3. The resource is `refilled` as far as the refill's `cap`, by no more than its `amount`.

A ledger has a `Step` for each node visited, with an `Entry` for each resource, in which
`before + change - spilled == arrival` and `arrival + waited + refilled == after`.

To keep a reserve at the goal, write `set_window(goal, "charge", low: 10)`. To put a price on a
refill, give it a node of its own, as the demo does. Bad input fails with a `Problem`, except that
`node_count` and `work_limit` are Sizes, so passing a negative one is a panic in the caller.

## The work limit
The number of trade-offs can grow exponentially. `work_limit` is the most times that a search may
try an edge from a partial route. If that cuts it short, it returns `:incomplete` with the best
routes that it had found, which may be none.

A complete search covers all that the start can reach within the limits, however near the goal is.
So on a large network, give a resource a `limit`.

The work limit doesn't count the passes over the network that prepare a search. And with four or
more resources, or three that can all improve, each try gets slower as trade-offs pile up at a node.

The limit is optional, unless a loop of edges might improve a resource forever. A search without one
then fails with `:needs_work_limit`.

These times are from bench/main.stet, on one core:

| Network | Result | Time |
|-|-|-|
| A grid of 1,000,000 nodes, 1 resource | 1 route | 4 s |
| A grid of 10,000 nodes, 2 resources | 474 routes | 7 s |
| A grid of 3,600 nodes, 3 resources with chargers | 267 routes | 3 s |
| A grid of 90,000 nodes, 2 resources, a work limit of 1,000,000 | 48 routes, incomplete | 1.3 s |
| The same with 3 resources and chargers | No routes, incomplete | 1.4 s |

## What's proved
These hold for every network, with any number of resources, whenever `search` returns an answer.
- No returned route breaks a limit, a cap or a window at any point along it.
- Every ledger goes from the start to the goal along real edges, records each step as described
  above, and adds up exactly, from the starting amounts to the route's totals. `Route.nodes` and
  `Route.edges` agree with it.
- No returned route beats or ties another. They come best first by the first resource, then by the
  second, and so on.
- A partial route is dropped as beaten only when another at that node is at least as good in every
  resource. It's always dropped if one that's already been kept there is.
- A complete search misses nothing. For any path to the goal that keeps to the limits, loops
  included, it returns a route that's at least as good in every resource.
- A shortened search holds nothing back. For each try that reached the goal within the limits, it
  returns a route that's at least as good.
- A search tries no more edges than its work limit, and is incomplete only if it reached that limit.

So do these, about when a call fails. In each case, what the `Problem` says is true.
- `Network.new`, `add_edge`, `set_window` and `set_refill` fail exactly when their input is bad, and
  then change nothing. Otherwise they change just what they were asked to.
- `search` refuses an unknown node, a wrong number of starting amounts, and a start past a cap.
- With no work limit, it also refuses a start that leads to a gaining loop, as NOTES.md defines one.
  It never fails with `:needs_work_limit` otherwise.
- It fails with `:too_large` if a step that it tries keeps to the limits and doesn't fit in an Int,
  and only if some path within the limits has such a step. It fails for nothing else.

The proofs take the claims of Stet's standard library as given, such as those of its sort, heap and
sorted map.

## What's only tested
- **A search ends.** The two facts behind that are proved: no gaining loop gets past the check, and
  no partial route is kept if an earlier one is as good. The argument from those to an end is only
  written out, in loops.stet. Nor is it proved that the passes which prepare a search end.
- **No call panics.** Indexes, counters and a few facts that the code relies on are checked at run
  time, so a slip there would be a panic, and not a wrong answer.
- **Which edges a shortened search tries.** Tests check that it begins with those from the start,
  that it heads for the goal if some resource never improves, and that a higher limit never gives a
  worse answer.
- **A search that needs exactly its work limit is complete.**
- **Speed and memory.** Nothing bounds the work of a search with no limit. A loop that gains 1 on
  each lap is followed all the way to its cap, however far off that is. Where edges spend only
  resources that can improve, a node may be searched again for each such edge on the way to it. The
  check for gaining loops can also take a pass for each node, at worst.

| Tests | What they try |
|-|-|
| tests/model.tests | Small random networks, against a model that visits every reachable state, with and without a work limit |
| tests/loops.tests | Random loops in 2 to 4 resources, which a cap or another resource's limit may or may not end |
| tests/extremes.tests | Random amounts near the ends of an Int, against a model in 128 bits |
| tests/crowded.tests | Hundreds of trade-offs at a node, in 3 to 5 resources, against a plain search |
| tests/work.tests | How many tries a search needs among refunds and ties, against a plain search in rounds |
| test/pace.stet | The time that checking for loops and comparing trade-offs take, with 50,000 nodes or tries |
| test/large.stet | The built package, on a million nodes and on a million routes |
