// Why the steps that routes share make a true ledger for each of them.
part of routes

spec fn links_go_back(visits: [Visit]) -> Bool {
  every at, visit in visits {
    if visit.previous is some(previous) { previous < at }
  }
}

// Whether each visit truly follows the one that it links to, or else the start.
spec fn Network.are_visits(self, visits: [Visit], from: Size, start: [Int]) -> Bool {
  every at, visit in visits {
    if visit.previous is some(previous) {
      previous < at and @is_next_step(visits[previous].step, visit.step)
    } else {
      @is_first_step(visit.step, from, start)
    }
  }
}

// Whether each kept label that has been given a visit ends just as that visit does.
spec fn Tree.has_visits(self, visits: [Visit], visit_of: [Size?]) -> Bool {
  visit_of.size == @kept.size and every id, label in @kept {
    if visit_of[id] is some(at) {
      at < visits.size
        and visits[at].step.node == label.node
        and visits[at].step.amounts() == label.amounts
    }
  }
}

proof fn visits_make_ledgers(network: Network, visits: [Visit], from: Size, start: [Int], at: Int) {
  require network.are_visits(visits, from, start), 0 <= at < visits.size
  decreases at
  claim network.is_ledger(ledger_to(at, visits), from, start)
  claim ledger_to(at, visits).last() == visits[at].step

  if visits[at].previous is some(previous) {
    visits_make_ledgers(network, visits, from, start, previous)
  }
}

// Whether each kept label's visit, if it has one, links to its parent's.
spec fn Tree.has_links(self, visits: [Visit], visit_of: [Size?]) -> Bool {
  visit_of.size == @kept.size and every id, label in @kept {
    if visit_of[id] is some(at) {
      at < visits.size
        and if label.via is some(via) {
          via.parent < id
            and visit_of[via.parent] is some(previous)
            and previous < at
            and visits[at].previous == previous
        } else {
          visits[at].previous is none
        }
    }
  }
}

proof fn ledger_counts_edges(tree: Tree, visits: [Visit], visit_of: [Size?], id: Int) {
  require tree.has_links(visits, visit_of), 0 <= id < tree.kept.size
  decreases id
  claim if visit_of[id] is some(at) { ledger_to(at, visits).size == tree.kept[id].edge_count + 1 }

  if tree.kept[id].via is some(via) { ledger_counts_edges(tree, visits, visit_of, via.parent) }
}
