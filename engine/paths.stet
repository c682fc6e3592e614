// Lists the paths that a tester wants covered. Nodes are numbers here, and a graph has no parallel
// edges, so no path is listed twice.

import graph { Graph }

// A sequence of nodes, each of which has an edge to the next.
pub type NodePath = List<Int>

pub fn edge_pairs(links: Graph) -> List<NodePath> {
  var found = List<NodePath>()
  for first in 0..links.node_count {
    for second in links.successors(first) {
      for third in links.successors(second) { found.push([first, Int(second), Int(third)]) }
    }
  }

  found
}
