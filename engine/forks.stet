// Groups the states that have the same moves.
//
// The states for a>c>d and b>c>d differ in what they complete, but not in where a walk can go next.
// So both lead to one *fork*, which has their moves. For edge pairs and pages with ten links, there
// are a tenth as many forks as states, and a search that goes by forks has a tenth of the work.

import graph { Graph }

pub type Forks {
  pub readonly after: List<u32>,  // The fork that each state leads to.
  pub readonly moves: Graph,      // Leads from each fork to states, and not to other forks.
}

// A state that `is_apart` only shares its fork with others that are.
pub fn Forks.new(moves: Graph, is_apart: fn(Int) -> Bool) -> Forks {
  var shared = Graph.new(), known = [Map<List<u32>, u32>(), Map<List<u32>, u32>()]
  after = List.filled_by(moves.node_count, state => {
    row = moves.successors(state)
    fork = copy known[Int(is_apart(state))].get_or_insert(row, u32(shared.node_count))
    if fork == shared.node_count {
      for to in row { shared.add(to) }
      shared.end_node()
    }

    fork
  })

  Forks { after, moves: shared }
}
