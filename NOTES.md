# Notes

## Open questions about the spec
None.

## Rules that must always hold
1. No route that I'm given breaks a limit or a window at any point along it, whether or not that
   resource counts, and each one meets my finish.
2. A partial route is dropped as beaten only when another at that node is at least as good in every
   resource, by exact amounts. If I gave an edge limit, that other has no more edges, or else the
   drop loses no route that's short enough. A partial route is set aside only when no way of going
   on from it, by any refill, refund or later visit, could add a worthwhile choice at the goal. So
   for any way to the goal that keeps to the limits, is short enough and meets my finish, a complete
   search gives me a route that's at least as good in every rounded counted total, and never a whole
   grain worse.
3. No route that I'm given beats or ties another in what I count.
4. Every ledger adds up exactly, from my starting amounts to the route's totals, along real edges.
5. A search does no more work than I allow, and one that was cut short is marked incomplete. A
   higher work limit never gives a worse answer, going by rounded counted totals, though its further
   tries may meet an overflow.
6. No route that I'm given has more edges than I allowed.

## Other rules that a user would notice
- A route may visit a node twice, even the goal. A node refills on every visit.
- A route that arrives before a window opens waits.
- A refill is automatic and free. One that takes time or money is a node of its own, with the price
  on the edge that leads to it.
- A unit of work is trying one edge from one partial route. Tries that are spent on finding a first
  route count too, and only a search with a work limit makes those.
- A search sets a partial route aside if some resource, taken alone, is sure to break a limit or a
  window or to miss the finish, on every way from there to the goal. It may not notice where many
  gains or refills compete to save the route, such as the laps of a loop.
- It also sets a partial route aside if no edges lead from its node to the goal within the edge
  limit, or if no resource can improve and a route already found is at least as good in every
  resource, or if no counted resource can improve and a route already found beats it as it stands.
  It may set others aside, within rule 2. A search that has only such routes left is complete.
- If just one resource counts and it never improves, a route that has come up sets aside each
  partial route that would be worse in it, even by the best edges that lead on to the goal.
- A route is found as soon as a try reaches the goal and meets the finish. One that misses the
  finish sets nothing aside, and doesn't end the hunt for a first route.
- An edge limit is the most edges that a route may have, inclusive. An edge counts each time that
  it's taken, and the start, waits and refills don't count. The answer is chosen and ordered among
  the routes that are short enough.
- A route that has used all its edges costs none of the work limit, doesn't make a search
  incomplete, and can't fail it by a step that's too large.
- Fewer edges doesn't make a route better or break a tie, and the count is in no total or entry.
- A resource can improve if any edge of the network improves it, or any node has a refill for it.
- The starting node counts as an arrival, so its window and its refill apply.
- A start that's past a limit has no routes. One that's past a cap is refused as a mistake.
- Limits and both ends of a window are inclusive.
- A refill never takes anything away, never passes the resource's own cap, and comes too late for a
  route that broke a limit on the way to it.
- A node has at most one window and one refill for each resource. Setting another replaces it.
- Unless I list what counts, every resource counts at the goal, in the network's order. So a route
  that only arrives with more charge is a trade-off.
- A grain is given with its resource in that list, and is 1 otherwise. Totals are rounded to a
  multiple of it, toward the worse side, only to compare them. That never fails a search.
- A finish is the worst total that I accept, for any resource. It's exact and inclusive, and is
  judged after the goal's refill. A route that misses it may go on and come back.
- One route beats another if its rounded counted totals are all at least as good, and one is better.
- Routes come best first by exact totals: the counted resources in my order, and then the others in
  the network's. Of several with the same rounded counted totals, just the first in that order is
  returned. If all their exact totals are the same, which one isn't promised.
- A shortened search chooses in the same way among the routes that it found.
- An empty list of what counts, a resource that's named twice in it or twice in the finish, and a
  grain below 1 are refused when the choices are made. An unknown resource is refused by the search.
- If any step that the search tries keeps to the limits but has a number that doesn't fit in an Int,
  the whole search fails with `:too_large`. A step that's never tried can't fail it. Whether it
  tries a step from a partial route that turns out to be beaten, or of no help, isn't promised, and
  may depend on whether it has a work limit. The edge into a dead end is tried like any other.
- `:needs_work_limit` is decided from the edges, before searching. The start must lead to a loop
  that improves a resource with no cap, and that spends no limited resource which never improves. A
  window that would end the loop isn't noticed, and nor is a limit that keeps routes from reaching
  it. A loop in a dead end counts too. What counts and my finish make no difference, but a search
  with an edge limit never needs a work limit, however high the edge limit is.
