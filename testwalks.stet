// Lists the edge pairs and prime paths of a flow graph, and plans a short set of start-to-finish
// walks that covers every feasible one. engine/README.md says how the files lead to a plan.

pub module

part numbering, listing, options, planning, promises, drafting, pruning, audit
part proofs/listing, proofs/planning

import graph { Count }
import ./engine/bans { Bans }
import ./engine/building
import ./engine/links { Links, NodePath }
import ./engine/paths
import ./engine/primes
import ./engine/sequences { avoids, contains, is_at, is_simple }
import ./engine/survey
import ./engine/tracker { Course, Tracker }

// The names of some nodes, in the order in which they're visited.
pub type Steps = List<Text>

// A map of screens or steps. A node is any name that an edge mentions.
pub type FlowGraph {
  edges: Set<(Text, Text)>,
  starts: Set<Text>,
  finishes: Set<Text>,
  names: Set<Text>,  // A node's number is its position here.
  links: Links,      // The edges again, between numbers.
}
  claim every edge in @edges { @names.has(edge.0) and @names.has(edge.1) }
  claim every start in @starts { @names.has(start) }
  claim @links.node_count == @names.size
  claim every from in 0..@names.size {
    every to in 0..@names.size {
      @links.has(from, to) == @edges.has((@names.keys()[from], @names.keys()[to]))
    }
  }

// Why a graph was refused.
pub type BadGraph = no_start | no_finish | unknown_node(Text) | too_large

BadGraph is Shown {
  fn text(self) -> Text {
    match self {
      :no_start => "the graph has no start"
      :no_finish => "the graph has no finish"
      :unknown_node(name) => "no edge mentions \"{name}\""
      :too_large => "the graph has more than 2^30 nodes or edges"
    }
  }
}

pub type TooManyPaths = primes.TooManyPaths

// Each edge leads from its first name to its second. Anything that's given twice counts once.
pub fn FlowGraph.new(edges: [(Text, Text)], starts: [Text], finishes: [Text]) -> FlowGraph
    fails BadGraph {
  claim if succeeds {
    every edge: (Text, Text) { result.edges.has(edge) == edges.has(edge) }
  }

  claim if succeeds {
    every name: Text {
      result.starts.has(name) == starts.has(name)
        and result.finishes.has(name) == finishes.has(name)
    }
  }

  claim if succeeds {
    every name: Text {
      result.names.has(name) == (mentions(edges, name) or (starts.has(name) and finishes.has(name)))
    }
  }

  claim if fails :no_start { starts.is_empty() }
  claim if fails :no_finish { finishes.is_empty() }
  claim if fails :unknown_node(name) {
    not mentions(edges, name) and starts.has(name) != finishes.has(name)
  }

  if starts.is_empty() { fail :no_start }
  if finishes.is_empty() { fail :no_finish }

  // A node with no edges is only of use as a whole walk. Otherwise it's likely to be a misspelling,
  // which would leave the real start or finish untested.
  var names = mentioned_names(edges)
  start_set = Set.of(starts)
  finish_set = Set.of(finishes)
  names.add_all(start_set.intersection(finish_set))
  for name in starts + finishes {
    if not names.has(name) { fail :unknown_node(name) }
  }

  edge_set = Set.of(edges)
  links = links_between(names, edge_set) else fail :too_large
  FlowGraph { edges: edge_set, starts: start_set, finishes: finish_set, names, links }
}

spec fn mentions(edges: [(Text, Text)], name: Text) -> Bool {
  any edge in edges { edge.0 == name or edge.1 == name }
}

fn mentioned_names(edges: [(Text, Text)]) -> Set<Text> {
  claim every name: Text { result.has(name) == mentions(edges, name) }

  var names = Set<Text>()
  for (from, to) in edges {
    names.add(from)
    names.add(to)
  }

  names
}
