// The terms for what a scout keeps true. Nothing is claimed of which edges it chooses.
part of routes

spec fn Scout.is_same_scout(self, earlier: Scout) -> Bool {
  identical(@network, earlier.network)
    and @from == earlier.from
    and @start == earlier.start
    and identical(@goal, earlier.goal)
}

spec fn Scout.serves(self, network: Network, from: Size, start: [Int], goal: Goal) -> Bool {
  identical(@network, network) and @from == from and @start == start and identical(@goal, goal)
}

spec fn Scout.can_try(self, via: Via) -> Bool {
  @found is none
    and via.parent < @kept.size
    and via.edge < @network.edges.size
    and @network.edges[via.edge].from == @kept[via.parent].node
    and is_short_enough(@kept[via.parent].edge_count + 1, @goal.criteria.edge_limit)
}

spec fn Scout.reached(self) -> Position? { (try @found).position() }

// Whether a position is where the scout's route ends, if it's at the goal and meets the finish.
spec fn Scout.accounts_for(self, position: Position?) -> Bool {
  if position is some(end) and end.node == @goal.node and @goal.criteria.is_met(end.amounts) {
    @reached() == end
  }
}

spec fn Scout.accounts_for_all_tries(self) -> Bool {
  every Scout.extend(earlier, via) returned _ { @accounts_for(earlier.tried(via)) }
}
