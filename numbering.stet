// The engine works on numbers, and the caller on names. This goes between the two.

part of testwalks

fn number_of(names: Set<Text>, name: Str) -> Int {
  claim 0 <= result < names.size
  claim every node in 0..names.size { (names.keys()[node] == name) == (node == result) }

  names.position(name) else panic("names are checked when they come in")
}

// Returns none if the graph is too large.
fn links_between(names: Set<Text>, edges: Set<(Text, Text)>) -> Links? {
  claim (result is none) == (names.size > 1 << 30 or edges.size > 1 << 30)
  claim if result is some(links) {
    links.node_count == names.size and every from in 0..names.size {
      every to in 0..names.size {
        links.has(from, to) == edges.has((names.keys()[from], names.keys()[to]))
      }
    }
  }

  node_count = try Count.of(names.size)
  _ = try Count.of(edges.size)
  var numbered = List<(Int, Int)>()
  for edge in edges {
    invariant every from in 0..names.size {
      every to in 0..names.size {
        named = (names.keys()[from], names.keys()[to])
        numbered.has((from, to)) == (edges.has(named) and not _rest.has(named))
      }
    }

    numbered.push((number_of(names, edge.0), number_of(names, edge.1)))
  }

  Links.new(node_count, numbered)
}

// Whether the steps are the names of the path's nodes.
spec fn FlowGraph.spells(self, path: [Int], steps: [Text]) -> Bool {
  path.size == steps.size
    and every at, node in path { 0 <= node < @names.size and @names.keys()[node] == steps[at] }
}

fn FlowGraph.named(self, path: [Int]) -> Steps {
  claim @spells(path, result)

  path.map(node => @names.key_at(node))
}

fn FlowGraph.numbered(self, steps: [Text]) -> NodePath {
  claim @spells(result, steps)

  steps.map(name => number_of(@names, name))
}

spec fn FlowGraph.spells_all(self, paths: [NodePath], listed: [Steps]) -> Bool {
  paths.size == listed.size and every index, path in paths { @spells(path, listed[index]) }
}
