# Reviews

## 2027-01-07, at 72be0fa
No wrong answer and no panic. Two bugs, both minutes of work where seconds would do.

### What I tried
All of it went through a separate program that adds the package as README.md says.
- README.md's three examples, which give what it shows.
- 32,000 random networks against a brute-force model of my own, each at about 20 work limits. They
  had 0 to 5 resources, loops, ties, windows, refills, amounts at the ends of an Int, and every kind
  of choice. I checked totals, order and each ledger entry, that more work is never worse, and that
  three tries for each edge find a route when nothing is in the way.
- Times, changing one argument at once, on grids of up to 1,000,000 nodes, long strips, uneven
  roads, 60,000 flights, hills, refunds, and 490,000 nodes that all tie.

Below, `grid`, `minutes`, `cents` and `charge` are those of bench/main.stet. Times are from
`stet build`, on a machine about half as fast as that of README.md's first table.

### Bug 1. An edge limit that's too high to matter turns seconds into minutes
```stet
network = grid(600, [minutes, charge])
network.search(0, 359_999, [0, 100], choices: Choices.new(edge_limit: 2_000))
```

**Right:** four routes, from `[6711, 58]` to `[6740, 64]`, in under 10 s. Without the choice, the
search returns those totals in 4 s and 330 MB, and no route has over 1,250 edges. README.md says
that such a limit "about doubles the time across a grid".

**Seen:** the same totals after 173 s and 3.9 GB. A limit of 1,000,000,000 is as slow. The gap grows
with the network, and needs neither a charger nor a grid:

| Network, from one end to the other | No edge limit | 1,000,000,000 |
|-|-|-|
| `grid(300, [minutes, charge])` | 1 s | 16 s |
| `grid(500, [minutes, charge])` | 3 s | 97 s |
| Such streets in a strip of 10 by 2,000 | 0.08 s | 26 s |
| Uneven roads, 40,000 nodes, minutes and charge | 0.4 s | 47 s |
| Uneven roads, 10,000 nodes, minutes and cents | 1.1 s | 24 s |
| Nodes 0 to 8,000, with i→i+1 `[1, 0]`, i→i+2 `[3, 0]` and a charger at 0 | 0.01 s | 17 s, 1.6 GB |

### Bug 2. A deadline that can't be met at a near goal takes minutes and gigabytes
```stet
var network = grid(300, [minutes, cents])
network.set_window(2, "minutes", high: 5)
network.search(0, 2, [0, 0])
```

**Right:** complete, with no routes, at once. The goal is two streets away, the quickest way there
takes 29 minutes, and minutes never improve. "Be there by nine" is an ordinary use of a window, and
it's often too late. Without the window, the search takes 0.07 s. With `limit: 5` on minutes in its
place, it gives the empty answer in 0.06 s.

**Seen:** no answer when I stopped it, at 240 s and 4.5 GB. With a side of 100 the empty answer takes
6 s, and with 150 it takes 34 s. README.md warns of a finish that no route meets (the first point
below), but names no window among the reasons for a slow near goal.

### For the owner to decide
README.md or NOTES.md names each of these, but they could hurt a user.
1. **A finish that can't be met.** Bug 2's search, with a finish of 5 minutes in place of the window,
   also had no answer at 240 s and 4.4 GB. And with edges 0→0 `[1, -1]` and 0→1 `[5, 5]`, a finish of
   7 minutes and an edge limit of 1,000,000,000, I stopped the search at 4 GB. It has three routes.
2. **Just the quickest route.** Counting only minutes from corner to corner of
   `grid(300, [minutes, cents])` takes 226 s and 4.9 GB, for one route. With minutes as the only
   resource, a grid of 1,000,000 nodes takes 1 s.
3. **A work limit doesn't bound the time.** README.md says to give one when the edge limit is huge
   and a loop may pay. With edges 0→0 `[1, -1, 0]` and 0→1 `[5, 5, 0]` in minutes, cents and charge,
   200,000 tries take 155 s with an edge limit of 1,000,000,000, and 0.16 s with none.
4. **A refill with no real cap.** A refill must have a cap, so "5 on every visit" is written with
   `cap: Int.max_value()`. On a loop, such a search isn't refused with `:needs_work_limit`. It took
   4 GB in 9 s, when I stopped it.
5. **One huge edge fails the whole search.** With edges 0→1 `[5]` and 0→1 `[Int.max_value()]`, as for
   a closed road, a start of `[0]` gives the route, and a start of `[1]` fails with `:too_large`.
6. **A paying loop in a dead end.** With edges 0→1 `[1, 1]`, 0→2 `[1, 1]` and 2→2 `[1, -1]`, a search
   from 0 to 1 fails with `:needs_work_limit`, though it's complete with a work limit of 2.

## 2027-01-07, a second review, at 9e004c3
No wrong answer and no panic. Two more bugs of speed, both with a resource's limit. The code is as
it was for the review above, so its bugs stand too.

### What I tried
I used a separate program, and looked where that review didn't.
- 300 towns of 144 nodes, with windows, refills, gains and choices, each written in 24 other ways:
  `:higher` for `:lower`, the resources in another order, nodes and edges shuffled, and amounts a
  trillion times as large. Every way gave the same totals.
- 1,440 searches of one network from 16 tasks, with the ledgers read in other tasks. Editing a
  network, or a copy, after a search. Empty and look-alike names, 2,000 resources, and the demo.
- Times with tight limits, windows that open late, a refund that's out of reach, and resources that
  are unused or repeat another. The check for gaining loops stayed under 4 s on 1,000,000 nodes with
  hills or a large refund, in the searches that it let through.

`grid` and the resources are bench/main.stet's again, and times are from `stet build`. Where I use a
node past the grid's last, its network was made with three spare nodes.

### Bug 1. A tight deadline at a far goal takes minutes and gigabytes
```stet
network = grid(300, [Resource { ..minutes, limit: 3_110 }, cents])
network.search(0, 89_999, [0, 0])
```

**Right:** complete, with 46 routes from `[3065, 6233]` to `[3110, 5799]`, in about a second. The
quickest way takes 3,065 minutes, so few ways fit. A plain search of my own in Python gives those 46
in 0.8 s, and knows that they're all. Keeping to a deadline or a budget is what the package is for,
and README.md offers a limit as a cure for slowness.

**Seen:** the same 46 after 187 s and 5 GB. With a work limit of 1,000,000, it has them all in 0.9 s
but calls them incomplete, as it still does at 10,000,000. With `limit: 3_064`, which no route can
meet, the empty answer takes 184 s and 5 GB. A side of 200 with `limit: 2_100` takes 45 s.

### Bug 2. A near goal that's beyond the battery's range takes minutes and gigabytes
```stet
var network = grid(300, [minutes, cents, charge])
network.add_edge(2, 90_001, [10, 10, -101])  // The only way in needs more than a full battery.
network.search(0, 90_001, [0, 0, 100], choices: Choices.new(time_and_money))
```

**Right:** complete, with no routes, at once, since no route could ever take that edge. With no such
edge at all, a goal is given up at once, and with `-10` on it, the one route takes 0.05 s.

**Seen:** no answer when I stopped it, at 180 s and 5.4 GB. A side of 100 takes 14 s. It's like the
earlier bug 2, but has no window or finish, and it follows README.md's advice: charge doesn't count,
and every edge spends a resource that has a limit.

### For the owner to decide
README.md or NOTES.md names each of these, but they could hurt a user.
1. **The default search among chargers, however near the goal.** On
   `grid(300, [minutes, cents, charge])` with no choices, I stopped a search from node 0 to node 0
   at 168 s and 5.5 GB. It starts with `[0, 0, 100]`, which nothing can beat. With a side of 100,
   that takes 11 s, and a goal two streets away takes 10 s.
2. **The cheapest route within a deadline, under a work limit, may give nothing.** Across
   `grid(300, [minutes, cents])` with a limit of 5,000 minutes, 63% more than the quickest way needs,
   10,000 tries give three routes. Counting only cents, or just listing cents first in the network,
   10,000,000 tries give none.
3. **A near goal that opens late.** On that grid with no limit, node 2 is 29 minutes from node 0, and
   a search takes 0.08 s. With `set_window(2, "minutes", low: 3_000)`, it takes 24 s to return
   `[3000, 14]`. With `low: 5_000`, I stopped it at 180 s and 4.3 GB.
4. **One refund that no route can reach.** On `grid(1000, [minutes])`, add an edge `[-1]` between two
   spare nodes. A goal two streets away then takes 82 s and 4 GB. Without that edge, even the far
   corner takes 0.8 s.
5. **A refill can't be taken away.** The nearest thing is `amount: 0`, which still counts as a way to
   improve. Take edges 0→0 `[4, -1]` and 0→1 `[1, 1]`, with a limit of 10 minutes. A search from 0 to
   1 gives three routes, but fails with `:needs_work_limit` once the unconnected node 2 has such a
   refill of minutes.
6. **Every search pays for the whole network.** On `grid(1000, [minutes])`, each search for a goal two
   streets away takes 0.65 s, even with an edge limit of 2. So a table of 1,000 short trips would take
   over ten minutes.
