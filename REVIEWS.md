# Reviews

## 2027-01-07, at 72be0fa
No wrong answer and no panic. Two bugs, both minutes of work where seconds would do.

### What I tried
All of it went through a separate program that adds the package as README.md says.
- README.md's three examples, which give what it shows.
- 32,000 random networks against a brute-force model of my own, each at about 20 work limits. They
  had 0 to 5 resources, loops, ties, windows, refills, amounts at the ends of an Int, and every kind
  of choice. I checked totals, order and each ledger entry, that more work is never worse, and that
  three tries for each edge find a route when nothing is in the way.
- Times, changing one argument at once, on grids of up to 1,000,000 nodes, long strips, uneven
  roads, 60,000 flights, hills, refunds, and 490,000 nodes that all tie.

Below, `grid`, `minutes`, `cents` and `charge` are those of bench/main.stet. Times are from
`stet build`, on a machine about half as fast as that of README.md's first table.

### Bug 1. An edge limit that's too high to matter turns seconds into minutes
```stet
network = grid(600, [minutes, charge])
network.search(0, 359_999, [0, 100], choices: Choices.new(edge_limit: 2_000))
```

**Right:** four routes, from `[6711, 58]` to `[6740, 64]`, in under 10 s. Without the choice, the
search returns those totals in 4 s and 330 MB, and no route has over 1,250 edges. README.md says
that such a limit "about doubles the time across a grid".

**Seen:** the same totals after 173 s and 3.9 GB. A limit of 1,000,000,000 is as slow. The gap grows
with the network, and needs neither a charger nor a grid:

| Network, from one end to the other | No edge limit | 1,000,000,000 |
|-|-|-|
| `grid(300, [minutes, charge])` | 1 s | 16 s |
| `grid(500, [minutes, charge])` | 3 s | 97 s |
| Such streets in a strip of 10 by 2,000 | 0.08 s | 26 s |
| Uneven roads, 40,000 nodes, minutes and charge | 0.4 s | 47 s |
| Uneven roads, 10,000 nodes, minutes and cents | 1.1 s | 24 s |
| Nodes 0 to 8,000, with i→i+1 `[1, 0]`, i→i+2 `[3, 0]` and a charger at 0 | 0.01 s | 17 s, 1.6 GB |

### Bug 2. A deadline that can't be met at a near goal takes minutes and gigabytes
```stet
var network = grid(300, [minutes, cents])
network.set_window(2, "minutes", high: 5)
network.search(0, 2, [0, 0])
```

**Right:** complete, with no routes, at once. The goal is two streets away, the quickest way there
takes 29 minutes, and minutes never improve. "Be there by nine" is an ordinary use of a window, and
it's often too late. Without the window, the search takes 0.07 s. With `limit: 5` on minutes in its
place, it gives the empty answer in 0.06 s.

**Seen:** no answer when I stopped it, at 240 s and 4.5 GB. With a side of 100 the empty answer takes
6 s, and with 150 it takes 34 s. README.md warns of a finish that no route meets (the first point
below), but names no window among the reasons for a slow near goal.

### For the owner to decide
README.md or NOTES.md names each of these, but they could hurt a user.
1. **A finish that can't be met.** Bug 2's search, with a finish of 5 minutes in place of the window,
   also had no answer at 240 s and 4.4 GB. And with edges 0→0 `[1, -1]` and 0→1 `[5, 5]`, a finish of
   7 minutes and an edge limit of 1,000,000,000, I stopped the search at 4 GB. It has three routes.
2. **Just the quickest route.** Counting only minutes from corner to corner of
   `grid(300, [minutes, cents])` takes 226 s and 4.9 GB, for one route. With minutes as the only
   resource, a grid of 1,000,000 nodes takes 1 s.
3. **A work limit doesn't bound the time.** README.md says to give one when the edge limit is huge
   and a loop may pay. With edges 0→0 `[1, -1, 0]` and 0→1 `[5, 5, 0]` in minutes, cents and charge,
   200,000 tries take 155 s with an edge limit of 1,000,000,000, and 0.16 s with none.
4. **A refill with no real cap.** A refill must have a cap, so "5 on every visit" is written with
   `cap: Int.max_value()`. On a loop, such a search isn't refused with `:needs_work_limit`. It took
   4 GB in 9 s, when I stopped it.
5. **One huge edge fails the whole search.** With edges 0→1 `[5]` and 0→1 `[Int.max_value()]`, as for
   a closed road, a start of `[0]` gives the route, and a start of `[1]` fails with `:too_large`.
6. **A paying loop in a dead end.** With edges 0→1 `[1, 1]`, 0→2 `[1, 1]` and 2→2 `[1, -1]`, a search
   from 0 to 1 fails with `:needs_work_limit`, though it's complete with a work limit of 2.
