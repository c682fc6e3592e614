// A slow, plain reading of the spec, which shares no code with the package. Each node's name is one
// letter, and a path is a word.

import random

pub data World { nodes: List<Text>, edges: List<Text>, starts: Text, finishes: Text }

// Makes a graph that may have self-loops, dead ends and parts that no start leads to.
pub fn random_world(edit rng: random.Rng, max_nodes: Size) -> World {
  letters = "abcdefgh"[..1 + rng.below(max_nodes)].char_list().map(letter => "{letter}")
  var edges = List<Text>(), nodes = List<Text>()
  is_mostly_forward = rng.below(2) == 0
  for _ in 0..=rng.below(2 * letters.size + 2) {
    var ends = [letters[rng.below(letters.size)], letters[rng.below(letters.size)]]
    if is_mostly_forward and rng.below(5) > 0 { ends.sort() }
    edges.push_unique(ends.join(""))
    for node in ends { nodes.push_unique(node) }
  }

  nodes.sort()
  starts = nodes.filter(node => node == nodes[0] or rng.below(5) == 0).join("")
  finishes = nodes.filter(node => node == nodes[nodes.size - 1] or rng.below(5) == 0).join("")
  World { nodes, edges, starts, finishes }
}

pub fn World.one_step_longer(self, path: Str) -> List<Text> {
  @edges.filter(edge => path.ends_with(edge[..1])).map(edge => "{path}{edge[1..]}")
}

pub fn World.edge_pairs(self) -> List<Text> { @edges.flat_map(edge => @one_step_longer(edge)) }

pub fn World.prime_paths(self) -> List<Text> {
  var simple = List<Text>(), newest = @nodes
  while not newest.is_empty() {
    simple.extend(newest)
    newest = newest.flat_map(path => @one_step_longer(path)).filter(path => is_simple(path))
  }

  simple.filter(path => not simple.any(other => other != path and other.contains(path)))
}

// No node comes twice, except that the last may be the first.
fn is_simple(path: Str) -> Bool {
  for later in 0..path.size {
    for earlier in 0..later {
      are_the_ends = earlier == 0 and later == path.size - 1
      if path[earlier] == path[later] and not are_the_ends { return false }
    }
  }

  true
}
