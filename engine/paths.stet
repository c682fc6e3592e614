// Lists the paths that a tester wants covered. Nodes are numbers here, and a graph has no parallel
// edges, so no path is listed twice.

import ./links { Links, NodePath }

pub fn edges(links: Links) -> List<NodePath> {
  claim every path: NodePath { result.has(path) == (path.size == 2 and links.is_path(path)) }
  claim result.all_distinct(path => path)

  var nodes = List<NodePath>()
  for node in 0..links.node_count {
    invariant nodes.size == node and every at, path in nodes { path == [at] }

    nodes.push([node])
  }

  prove every path: NodePath {
    if path.size == 1 and links.is_path(path) { nodes[path[0]] == path }
  }

  one_step_longer(links, nodes, proof_only(1))
}

pub fn edge_pairs(links: Links) -> List<NodePath> {
  claim every path: NodePath { result.has(path) == (path.size == 3 and links.is_path(path)) }
  claim result.all_distinct(path => path)

  one_step_longer(links, edges(links), proof_only(2))
}

// Given all the paths of some size, returns all those of the next size.
fn one_step_longer(links: Links, paths: [NodePath], size: ProofOnly<Int>) -> List<NodePath> {
  proved require size > 0 and paths.all_distinct(path => path)
  proved require every path: NodePath {
    paths.has(path) == (path.size == size and links.is_path(path))
  }

  claim every path: NodePath {
    result.has(path) == (path.size == size + 1 and links.is_path(path))
  }

  claim result.all_distinct(path => path)

  var found = List<NodePath>()
  for done, path in paths {
    invariant found.all_distinct(each => each)
    invariant every longer: NodePath {
      found.has(longer)
        == (longer.size == size + 1 and links.is_path(longer) and paths[..done].has(longer[..size]))
    }

    prove paths.has(path) and not paths[..done].has(path)
    prove path.size == size and links.is_path(path)
    ways_on = links.successors(path[path.size - 1])
    for choice, next in ways_on {
      invariant found.all_distinct(each => each)
      invariant every longer: NodePath {
        found.has(longer)
          == (longer.size == size + 1
            and links.is_path(longer)
            and (paths[..done].has(longer[..size])
              or (longer[..size] == path
                and any earlier in 0..choice { ways_on[earlier] == longer[size] })))
      }

      prove links.is_path(path + [Int(next)])
      found.push(path + [Int(next)])
    }
  }

  prove every longer: NodePath {
    if longer.size == size + 1 and links.is_path(longer) {
      links.is_path(longer[..size]) and paths.has(longer[..size])
    }
  }

  found
}

// The search for prime paths had more loop-free paths to try than its caller allowed.
pub data TooManyPaths { search_limit: Size }

TooManyPaths is Shown {
  fn text(self) -> Text {
    "the search for prime paths went past its search_limit of {@search_limit} paths"
  }
}

// Tries the loop-free paths from each node, depth first, and keeps those that can't grow at either
// end. The stack is a list, so a path can be of any length.
pub fn prime_paths(links: Links, search_limit: Size?) -> List<NodePath> fails TooManyPaths {
  back_links = links.reversed()
  regions = links.to_graph().strongly_connected_components().labels
  var found = List<NodePath>(), trail = Trail.new(links.node_count), tried = 0

  for first in 0..links.node_count {
    ways_in = back_links.successors(first)
    trail.push(first)
    while trail.nodes.last() is some(last) {
      ways_on = links.successors(last)
      if trail.has_just_grown() {
        tried += 1
        if search_limit is some(limit) and tried > limit {
          fail TooManyPaths { search_limit: limit }
        }

        if ways_on.has(u32(first)) {
          found.push(trail.nodes + [first])
        } else if trail.has_all(ways_on) and trail.has_all(ways_in) {
          found.push(trail.nodes)
        }
      }

      next = trail.next_choice(ways_on) else {
        trail.pop()
        continue
      }

      // A path that leaves the first node's region can't come back for that node's predecessors. If
      // it has missed one, it could always grow at the front, and so leads to nothing prime.
      if regions[next] == regions[first] or trail.has_all(ways_in) { trail.push(next) }
    }
  }

  found
}

// The loop-free path that a depth-first search is on.
type Trail {
  nodes: NodePath = [],
  choices_made: List<Int> = [],  // How many successors have been tried, for each of the nodes.
  is_on_trail: List<Bool>,
}

fn Trail.new(node_count: Size) -> Trail { Trail { is_on_trail: List.filled(node_count, false) } }

fn Trail.push(edit self, node: Int) {
  @nodes.push(node)
  @choices_made.push(0)
  @is_on_trail[node] = true
}

fn Trail.pop(edit self) {
  node = @nodes.pop() else panic("the trail is empty")
  _ = @choices_made.pop()
  @is_on_trail[node] = false
}

fn Trail.has_all(self, nodes: [u32]) -> Bool { nodes.all(node => @is_on_trail[node]) }

fn Trail.has_just_grown(self) -> Bool { @choices_made.last() == 0 }

// Returns the next of the last node's successors that isn't on the trail already.
fn Trail.next_choice(edit self, successors: [u32]) -> Int? {
  edit made = @choices_made[@nodes.size - 1]
  loop {
    node = Int(try successors.get(made))
    made += 1
    if not @is_on_trail[node] { return node }
  }
}
