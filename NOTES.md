# Notes

## Open questions about the spec
- **May a route visit a node twice?** The spec doesn't say. It may, even the goal, since a detour to
  a charger and back can be the only way through. A node refills on every visit.
- **What does arriving before a window opens do?** The route waits. If it were refused, being
  earlier could be worse, and the spec's rule for dropping a beaten route would lose good routes.
- **Is a refill optional, and does it cost anything?** It's automatic and free. One that takes time
  or money is a node of its own, with the price on the edge that leads to it.
- **What is a unit of work?** Trying one edge from one partial route.
- **May a search drop a partial route that can't help at the goal?** The spec keeps each one that's
  unbeaten at its node, so a search does, even in a dead end or beyond the goal. That can cost far
  more than the answer needs. Dropping those would leave a complete search's totals the same.
- **Should an overflow fail the search even if no best route has it?** It does, so a change of
  `Int.max_value()` can't stand for a closed road. Skipping such steps would avoid that, but could
  silently lose a route.
- **Should a search with no work limit run if it only might be endless?** It's refused, as the last
  rule below says, and a large work limit gets its answer. Running it would risk a hang.

## Rules that must always hold
1. No route that I'm given breaks a limit or a window at any point along it.
2. A partial route is dropped as beaten only when another at that node is at least as good in every
   resource. So a complete search never costs me a worthwhile choice.
3. No route that I'm given is beaten by another that I'm given.
4. Every ledger adds up exactly, from my starting amounts to the route's totals, along real edges.
5. A search does no more work than I allow, and one that was cut short is marked incomplete.

## Other rules that a user would notice
- The starting node counts as an arrival, so its window and its refill apply.
- A start that's past a limit has no routes. One that's past a cap is refused as a mistake.
- Limits and both ends of a window are inclusive.
- A refill never takes anything away, never passes the resource's own cap, and comes too late for a
  route that broke a limit on the way to it.
- A node has at most one window and one refill for each resource. Setting another replaces it.
- Every resource counts at the goal, so a route that only arrives with more charge is a trade-off.
- Routes come best first by the first resource, then by the second, and so on. Of several with the
  same totals just one is returned, and which one isn't promised.
- If any step that the search tries keeps to the limits but has a number that doesn't fit in an Int,
  the whole search fails with `:too_large`. Whether it tries a step from a partial route that turns
  out to be beaten isn't promised.
- `:needs_work_limit` is decided from the edges, before searching. The start must lead to a loop that
  improves a resource with no cap, and that spends no limited resource which never improves. A
  window that would end the loop isn't noticed, and nor is a limit that keeps routes from reaching it.
