// A graph of numbered nodes. The `graph` package has one too, but it makes no claims about the
// order of a node's edges or about reversing them, and the proofs need both.

import graph { Count, Graph }

// A sequence of nodes, each of which has an edge to the next.
pub type NodePath = List<Int>

pub type Links { pub readonly node_count: Count, lists: List<List<u32>> }
  where lists.size == node_count
  claim every list in @lists {
    is_ascending(list) and every node in list { node < @node_count }
  }

pub spec fn is_ascending(nodes: [u32]) -> Bool {
  every later in 0..nodes.size {
    every earlier in 0..later { nodes[earlier] < nodes[later] }
  }
}

spec fn lists_edge(lists: [List<u32>], from: Int, to: Int) -> Bool {
  0 <= from < lists.size and any node in lists[from] { node == to }
}

pub spec fn Links.has(self, from: Int, to: Int) -> Bool { lists_edge(@lists, from, to) }

// Whether the nodes are a single one, or follow the links.
pub spec fn Links.is_path(self, path: [Int]) -> Bool {
  path.size > 0
    and (every node in path { 0 <= node < @node_count })
    and every at in 1..path.size { @has(path[at - 1], path[at]) }
}

// An edge that's given twice counts once.
pub fn Links.new(node_count: Count, edges: [(Int, Int)]) -> Links {
  claim result.node_count == node_count
  claim every from in 0..node_count {
    every to in 0..node_count { result.has(from, to) == edges.has((from, to)) }
  }

  var predecessors = List.filled(node_count, List<u32>())
  for at, (from, to) in edges {
    invariant every a in 0..node_count {
      every b in 0..node_count { lists_edge(predecessors, b, a) == edges[..at].has((a, b)) }
    }

    predecessors[to].push(u32(from))
  }

  turned_round(predecessors)
}

// In ascending order.
pub inline fn Links.successors(self, node: Int) -> [u32] {
  require 0 <= node < @node_count

  @lists[node]
}

pub fn Links.reversed(self) -> Links {
  claim result.node_count == @node_count
  claim every from in 0..@node_count {
    every to in 0..@node_count { result.has(from, to) == @has(to, from) }
  }

  turned_round(@lists)
}

pub fn Links.to_graph(self) -> Graph { Graph.of_u32_lists(@lists) }

// Going through the targets in order leaves each node's successors in order.
fn turned_round(predecessors: [List<u32>]) -> Links {
  claim result.node_count == predecessors.size
  claim every from in 0..predecessors.size {
    every to in 0..predecessors.size { result.has(from, to) == lists_edge(predecessors, to, from) }
  }

  node_count = Count(predecessors.size)
  var lists = List.filled(node_count, List<u32>())
  for to, sources in predecessors {
    for at, from in sources {
      invariant every list in lists {
        is_ascending(list) and every node in list { node <= to }
      }

      invariant every a in 0..node_count {
        every b in 0..to { lists_edge(lists, a, b) == lists_edge(predecessors, b, a) }
      }

      invariant every a in 0..node_count {
        lists_edge(lists, a, to) == any earlier in 0..at { sources[earlier] == a }
      }

      if lists[from].last() != u32(to) { lists[from].push(u32(to)) }
    }
  }

  Links { node_count, lists }
}
