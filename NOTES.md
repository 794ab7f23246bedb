# Notes
README.md explains the terms that these rules use.

## Rules that must always hold
1. No route that I'm given breaks a limit or a window at any point along it, whether or not that
   resource counts. Each one meets my finish, and has no more edges than I allowed.
2. A partial route is dropped as beaten only when another at that node is at least as good in every
   resource, by exact amounts. If I gave an edge limit, that other has no more edges, or else the
   drop loses no route that's short enough. A partial route is set aside only when no way of going
   on from it, by any refill, refund or later visit, could add a worthwhile choice at the goal. So
   for any way to the goal that keeps to the limits, is short enough and meets my finish, a complete
   search gives me a route that's at least as good in every rounded counted total, and never a whole
   grain worse.
3. No route that I'm given beats or ties another in what I count.
4. Every ledger adds up exactly, from my starting amounts to the route's totals, along real edges.
5. A search does no more work than I allow, and one that was cut short is marked incomplete. A
   higher work limit never gives a worse answer, going by rounded counted totals, though its further
   tries may meet an overflow.

## Other rules that a user would notice
- A route may visit a node twice, even the goal. Every visit is an arrival, and so is the start, so
  the node's window and refill apply each time.
- Limits and both ends of a window are inclusive. A start that's past a limit has no routes.
- A refill never takes anything away, and never passes the resource's own cap.
- A node has at most one window and one refill for each resource. Setting another replaces it.
- If several routes have the same exact totals, which one I get isn't promised.
- A resource can improve if any edge of the network improves it, or any node has a refill for it.
- A route is found as soon as a try reaches the goal and meets the finish. One that misses the
  finish sets nothing aside, and doesn't end the scout's hunt for a first route.
- A search sets a partial route aside in each of these cases, and may in others, within rule 2. Such
  a route costs no more work, and a search that has only those left is complete.
  - No edges lead from its node to the goal within the edge limit, or it has used all its edges.
  - Some resource, taken alone, is sure to break a limit or a window or to miss the finish, on every
    way from there to the goal. The search may not notice where many gains or refills compete to
    save the route, such as the laps of a loop.
  - No resource can improve, and a route already found is at least as good in every resource.
  - No counted resource can improve, and a route already found beats it as it stands.
  - Just one resource counts and it never improves, and a route that has come up in the search's
    order is better in it than this one could be, even by the best edges that lead on to the goal.
- If the search tries a step that keeps to the limits but has a number that doesn't fit in an Int,
  the whole search fails with `:too_large`. A trial's steps don't count: such a step only ends the
  trial. Rounding to a grain can't fail a search, and nor can a step that's never tried, such as one
  past the edge limit. Whether it tries a step from a partial route that turns out to be beaten, or
  of no help, isn't promised, and may depend on whether it has a work limit.
- `:needs_work_limit` is decided before searching, so a search fails with it even if a limit would
  keep every route from reaching the gaining loop.
