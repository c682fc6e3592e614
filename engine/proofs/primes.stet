// Why the search finds each prime path once.
//
// It meets the loop-free paths in dictionary order, and finds a prime path when its trail is that
// path's stem. So at any time, it has found just the prime paths whose stems come before some
// cursor. Each lemma moves the cursor on.

part of primes

// A loop without its closing node, or any other path whole.
spec fn stem(path: [Int]) -> [Int] {
  if path.size > 1 and path[0] == path[path.size - 1] { path[..path.size - 1] } else { path }
}

spec fn is_loop_free(links: Links, path: [Int]) -> Bool {
  links.is_path(path) and path.all_distinct(node => node)
}

// Whether `path` is earlier in dictionary order than `cursor`.
spec fn is_before(path: [Int], cursor: [Int]) -> Bool {
  claim if cursor.is_prefix_of(path) { not result }

  last = cursor.last() else return false
  front = cursor[..cursor.size - 1]
  is_before(path, front)
    or (front.is_prefix_of(path) and (path.size == front.size or path[front.size] < last))
}

spec fn has_primes_before(links: Links, found: [NodePath], cursor: [Int]) -> Bool {
  opaque
  found.all_distinct(path => path) and every path: NodePath {
    found.has(path) == (is_prime(links, path) and is_before(stem(path), cursor))
  }
}

// Whether no prime path's stem lies between the two cursors.
spec fn skips_no_prime(links: Links, since: [Int], cursor: [Int]) -> Bool {
  opaque
  every path: NodePath {
    if is_prime(links, path) {
      is_before(stem(path), since) == is_before(stem(path), cursor)
    }
  }
}

// The successor that was tried most recently from the node at some depth, or -1.
spec fn Trail.last_choice(self, links: Links, depth: Int) -> Int {
  node = @nodes.get(depth) else return -1
  made = @choices_made.get(depth) else return -1
  if not (0 <= node < links.node_count) { return -1 }
  choice = links.successors(node).get(made - 1) else return -1
  Int(choice)
}

spec fn Trail.flags_its_nodes(self, node_count: Int) -> Bool {
  @is_on_trail.size == node_count
    and every node in 0..node_count { @is_on_trail[node] == @nodes.has(node) }
}

// Whether the trail is empty or a loop-free path, and its fields agree.
spec fn Trail.fits(self, links: Links) -> Bool {
  @flags_its_nodes(links.node_count)
    and (@nodes.is_empty() or is_loop_free(links, @nodes))
    and @choices_made.size == @nodes.size
    and (every depth, made in @choices_made { 0 <= made <= links.successors(@nodes[depth]).size })
    and every depth in 1..@nodes.size { @last_choice(links, depth - 1) == @nodes[depth] }
}

// Whether the trail is empty, or begins at `first` and has tried nothing from its last node.
spec fn Trail.is_fresh_from(self, first: Int) -> Bool {
  @nodes.is_empty() or (@nodes[0] == first and @choices_made.last() == 0)
}

// Whether each successor's place is a later one, and none that's between them is in the region.
spec fn skips_only_exits(places: [u32], successors: [u32], regions: [u32], region: u32) -> Bool {
  places.size == successors.size and every at, place in places {
    at < place <= successors.size
      and every skipped in at + 1..place { regions.get(successors[skipped]) != region }
  }
}

// Says which prime path, if any, has these nodes as its stem.
proof fn primes_of_stem(links: Links, nodes: [Int]) {
  require is_loop_free(links, nodes)

  spec first = nodes[0]
  spec last = nodes[nodes.size - 1]
  claim is_prime(links, nodes + [first]) == links.has(last, first)
  claim is_prime(links, nodes)
    == (not links.has(last, first) and every node in 0..links.node_count {
      nodes.has(node) or not (links.has(last, node) or links.has(node, first))
    })

  prove every node in 0..links.node_count {
    is_simple_path(links, nodes + [node])
      == (links.has(last, node) and (node == first or not nodes.has(node)))
  }

  prove every node in 0..links.node_count {
    is_simple_path(links, [node] + nodes)
      == (links.has(node, first) and (node == last or not nodes.has(node)))
  }

  loop_cannot_grow(nodes + [first])
}

proof fn grows_at_front(links: Links, nodes: [Int], node: Int) {
  require is_loop_free(links, nodes), 0 <= node < links.node_count
  claim is_simple_path(links, [node] + nodes)
    == (links.has(node, nodes[0]) and (node == nodes[nodes.size - 1] or not nodes.has(node)))
}

proof fn loop_cannot_grow(path: [Int]) {
  require path.size > 1, path[0] == path[path.size - 1]
  claim every node: Int {
    not is_simple(path + [node]) and not is_simple([node] + path)
  }
}

// `added` is the prime paths whose stem is `nodes`, of which there's at most one.
proof fn go_down(links: Links, found: [NodePath], nodes: [Int], added: [NodePath]) {
  require has_primes_before(links, found, nodes), is_loop_free(links, nodes), added.size <= 1
  require every path in added {
    is_prime(links, path) and (path == nodes or path == nodes + [nodes[0]])
  }

  require if is_prime(links, nodes) { added.size == 1 and added[0] == nodes }
  require if is_prime(links, nodes + [nodes[0]]) {
    added.size == 1 and added[0] == nodes + [nodes[0]]
  }

  claim has_primes_before(links, found + added, nodes + [0])
}

// Passes over some nodes that the trail's last has no link to.
proof fn skip_gap(links: Links, since: [Int], nodes: [Int], from: Int, to: Int) {
  require skips_no_prime(links, since, nodes + [from]), nodes.size > 0, from <= to
  require every node in from..to { not links.has(nodes[nodes.size - 1], node) }
  claim skips_no_prime(links, since, nodes + [to])
}

// Leaves a node that has no more successors.
proof fn go_up(links: Links, since: [Int], nodes: [Int], untried: Int) {
  require skips_no_prime(links, since, nodes + [untried]), nodes.size > 0
  require every node in untried..links.node_count { not links.has(nodes[nodes.size - 1], node) }

  spec cursor = nodes[..nodes.size - 1] + [nodes[nodes.size - 1] + 1]
  claim skips_no_prime(links, since, cursor)
}

// Whether going on to `next` would repeat a node, or leave a way in to the first one unused for
// good.
spec fn is_dead_end(links: Links, regions: [u32], nodes: [Int], next: Int) -> Bool {
  nodes.has(next)
    or (regions.get(next) != regions.get(nodes[0]) and any way_in in 0..links.node_count {
      links.has(way_in, nodes[0]) and not nodes.has(way_in)
    })
}

proof fn skip_dead_end(links: Links, regions: [u32], since: [Int], nodes: [Int], next: Int) {
  require skips_no_prime(links, since, nodes + [next]), nodes.size > 0
  require runs_downhill(links, regions), is_dead_end(links, regions, nodes, next)
  claim skips_no_prime(links, since, nodes + [next + 1])

  prove every path: NodePath {
    if is_prime(links, path) {
      is_before(stem(path), nodes + [next]) == is_before(stem(path), nodes + [next + 1])
    }
  } by {
    if path.size > nodes.size
        and nodes.is_prefix_of(path)
        and not nodes.has(next)
        and path[nodes.size] == next {
      prove every way_in in 0..links.node_count {
        if links.has(way_in, nodes[0]) { nodes.has(way_in) or regions[next] == regions[nodes[0]] }
      } by {
        uses_ways_in_early(links, regions, path, nodes.size, way_in)
      }
    }
  }
}

// Passes over some nodes, each of which is a dead end if the trail's last has a link to it.
proof fn skip_dead_ends(
  links: Links,
  regions: [u32],
  since: [Int],
  nodes: [Int],
  from: Int,
  to: Int,
) {
  require skips_no_prime(links, since, nodes + [from]), nodes.size > 0, from <= to
  require runs_downhill(links, regions)
  require every node in from..to {
    not links.has(nodes[nodes.size - 1], node) or is_dead_end(links, regions, nodes, node)
  }

  claim skips_no_prime(links, since, nodes + [to])
  decreases to - from

  if from < to {
    skip_dead_ends(links, regions, since, nodes, from, to - 1)
    if links.has(nodes[nodes.size - 1], to - 1) {
      skip_dead_end(links, regions, since, nodes, to - 1)
    }
  }
}

// A prime path has all of its first node's predecessors before it leaves that node's region.
proof fn uses_ways_in_early(links: Links, regions: [u32], path: [Int], depth: Int, way_in: Int) {
  require is_prime(links, path), runs_downhill(links, regions), 0 < depth < path.size
  require links.has(way_in, path[0])
  claim regions[path[depth]] == regions[path[0]] or path[..depth].has(way_in)

  never_climbs_along(links, regions, path)
  if regions[path[depth]] != regions[path[0]] {
    grows_at_front(links, path, way_in)
    prove path.has(way_in)
  }
}

proof fn never_climbs_along(links: Links, regions: [u32], path: [Int]) {
  require links.is_path(path), runs_downhill(links, regions)
  claim every later in 0..path.size {
    every earlier in 0..later { regions[path[later]] <= regions[path[earlier]] }
  }
}
