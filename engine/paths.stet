// Lists a graph's edges and edge pairs, in dictionary order.

import ./links { Links, NodePath }

pub fn edges(links: Links) -> List<NodePath> {
  claim every path: NodePath { result.has(path) == (path.size == 2 and links.is_path(path)) }
  claim result.all_distinct(path => path)

  var nodes = List<NodePath>()
  for node in 0..links.node_count { nodes.push([node]) }

  one_step_longer(links, nodes, proof_only(1))
}

pub fn edge_pairs(links: Links) -> List<NodePath> {
  claim every path: NodePath { result.has(path) == (path.size == 3 and links.is_path(path)) }
  claim result.all_distinct(path => path)

  one_step_longer(links, edges(links), proof_only(2))
}

// Given all the paths of some size, returns all those of the next size.
fn one_step_longer(links: Links, paths: [NodePath], size: ProofOnly<Int>) -> List<NodePath> {
  proved require size > 0 and paths.all_distinct(path => path)
  proved require every path: NodePath {
    paths.has(path) == (path.size == size and links.is_path(path))
  }

  claim every path: NodePath {
    result.has(path) == (path.size == size + 1 and links.is_path(path))
  }

  claim result.all_distinct(path => path)

  var found = List<NodePath>()
  for done, path in paths {
    invariant found.all_distinct(each => each)

    prove path.size == size and links.is_path(path)
    ways_on = links.successors(path[path.size - 1])
    for choice, next in ways_on {
      invariant found.all_distinct(each => each)
      invariant every longer: NodePath {
        found.has(longer)
          == (longer.size == size + 1
            and links.is_path(longer)
            and (paths[..done].has(longer[..size])
              or (longer[..size] == path
                and any earlier in 0..choice { ways_on[earlier] == longer[size] })))
      }

      found.push(path + [Int(next)])
    }
  }

  prove every longer: NodePath {
    if longer.size == size + 1 and links.is_path(longer) {
      links.is_path(longer[..size]) and paths.has(longer[..size])
    }
  }

  found
}
