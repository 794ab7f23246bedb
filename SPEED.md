# What's fast and what's slow
README.md explains the terms that this page uses. Times are for one core, and a slower or busy
machine may take two or three times as long.

## Quick searches
A search is quick when it can set most partial routes aside, and NOTES.md says just when it does.
- A tight deadline or budget is quick even at a far goal. You're told at once if you're too late, or
  if the goal is beyond the battery's range.
- If no counted resource can improve, a near goal is usually quick, however large the network.
- Just the quickest route, or just the cheapest, is usually quick too.
- An edge limit that's too high to matter takes from about the same time as none to about three
  times as long, if there's no work limit and no loop pays. That's thanks to the trial, which begins
  once comparing edges costs the search something. A tight edge limit gives it few turns.

## A first route within a work limit
The scout crosses the benchmark's 90,000 nodes with chargers within a work limit of 12,000. Where no
window, finish or resource's limit is in the way, three tries for each edge of the network are
always enough, and far fewer usually are.

If those block most ways to the goal, there may still be no route. The scout may spend long near a
blocked shortcut. And it only goes on from a node again with a new best there in some resource, or
in edges if they're limited. So it can miss a route that needs a compromise, such as between a tight
deadline and a tight budget. Across those 90,000 nodes, which take at least 598 edges, 1,000,000
tries find a route with an edge limit of 700, and none with one of 620.

## Slow searches
These times are on the benchmark's grid of 90,000 nodes, from corner to corner, unless they say
otherwise.
- **Many trade-offs at a far goal.** A looser deadline lets more through: where the quickest way
  takes 3,065 minutes, a limit of 3,200 takes 6 s, and 3,300 takes 17 s. With no limit, 22,500 nodes
  take 17 s. If two or more resources count, it makes little difference which, or what their grains
  are, since partial routes are still compared in every resource, exactly.
- **Just the best route, when something blocks or delays the best way by the edges alone.** The
  quickest among chargers, in three resources, takes 33 s. The cheapest within 5,000 minutes takes
  11 s. A goal two streets away that opens at minute 3,000 takes 22 s, with everything counting.
- **A resource that counts and can improve,** by an edge or a refill anywhere. A detour might then
  pay, so the search covers all that the start can reach within the limits. In three resources with
  chargers, a goal two streets away takes 10 s on 10,000 nodes. Leave charge out of `counting`, and
  give it a finish instead.
- **A goal that no one resource rules out.** If one way in to a near goal is too slow, and the other
  takes too much charge, learning that there are no routes takes 8 s on 10,000 nodes. A search may
  also miss that a resource is sure to stop a route, where many small gains or refills could add up.
- **Many partial routes that stay better in some counted resource** than every route to the goal, as
  when two resources count, the only way in has a toll, and the roads around the start are free.
- **Many that only tie with a route in what counts.** One of them might still win by its exact
  totals. That's when several resources count and their grains are very coarse. If just one counts,
  it's when the others make trade-offs, and the first of them can improve or often ties too.
- **An edge limit that only just matters, or that comes with a work limit.** Partial routes are then
  compared in edges too, which is like one more resource. In minutes and charge, the route has 624
  edges and takes 0.4 s. At most 620 edges takes 6 s, and at most 2,000 with a huge work limit takes
  7 s. On 360,000 nodes, a limit of ten edges too few had no answer after a minute.
- **An edge limit that ends a loop that pays.** With three resources, a limit of 10,000 takes 0.7 s,
  and one of 40,000 takes 11 s.

It often helps to give a tight edge limit, or to put a tight `limit` on a resource that every edge
spends.

## Other costs
- A few passes over the whole network prepare each search, and the work limit doesn't count them.
  Each resource with a limit, a finish or a window that closes adds one, or up to five if it can
  improve. On 1,000,000 nodes, a near goal takes 0.7 s, or 1.2 s with a battery. With no work or
  edge limit, the check for gaining loops can take a pass for each node, at worst.
- With four or more resources, or three that can all improve, each try gets slower as trade-offs
  pile up at a node. With four, 50,000 tries have taken over 20 s. So it does with three that count
  and never improve, if a grain is so fine that tens of thousands of routes remain.
- A loop that gains 1 on each lap is followed all the way to its cap. A cap of 10,000,000 takes 2
  GB.
- Where edges spend only resources that can improve, a node may be searched again for each such edge
  on the way to it. With one resource and refunds, 4,000 nodes have taken 800 MB, and a hilly grid
  of 250,000 nodes whose other resource is never spent has taken 8 s.

## The benchmark
These times are from bench/main.stet. Build it with `stet build bench/main.stet -o tmp/bench`.

| Network | Result | Time |
|-|-|-|
| A grid of 1,000,000 nodes, 1 resource | 1 route | 0.7 s |
| A grid of 10,000 nodes, 2 resources | 474 routes | 2.6 s |
| A grid of 3,600 nodes, 3 resources with chargers | 267 routes | 0.9 s |
| A grid of 90,000 nodes, 2 resources, a work limit of 1,000,000 | 48 routes, incomplete | 0.7 s |
| The same with 3 resources and chargers | 1 route, incomplete | 0.6 s |
| 90,000 nodes, 2 resources, at most 3,110 minutes | 46 routes | 0.6 s |
| The same with at most 3,064 minutes, which is too few | no routes | 0.1 s |
| The same with at most 3,200 cents instead | 42 routes | 0.3 s |
| The same with no limit, counting only minutes | 1 route | 0.05 s |
| The same, to a near goal with a finish that's too soon | no routes | 0.07 s |
| 90,000 nodes with chargers, to a near goal that's out of range | no routes | 0.05 s |
| 360,000 nodes, minutes and charge | 4 routes of 1,250 edges | 2.3 s |
| The same, with at most 2,000 edges | the same | 2.3 s |
| The same, with at most 1,250 | the same | 5.5 s |

These make choices on the grids of three resources with chargers:

| Search | Result | Time |
|-|-|-|
| Across 1,600 nodes, with no choices | 755 routes | 0.2 s |
| The same, counting minutes and cents | 85 routes | 0.2 s |
| The same, with grains of 5 and 20 | 14 routes | 0.2 s |
| To a goal two streets away, with no choices | 7 routes | 0.2 s |
| The same, counting minutes and cents | 1 route | under 0.01 s |
| The same goal, with everything counting and at most 4 edges | 2 routes | under 0.01 s |
| Across 1,600 nodes, with at most 78 edges, the fewest that reach | 593 routes | 0.1 s |
| The same, with at most 1,000,000,000 | 755 routes | 0.2 s |
| Across 90,000 nodes, with a finish of 40 charge, and the work limit | 1 route, incomplete | 0.6 s |
