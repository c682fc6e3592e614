// Lists a graph's prime paths.

part proofs/primes

import ./links { Links, NodePath }
import ./sequences { is_simple }

pub spec fn is_simple_path(links: Links, path: [Int]) -> Bool {
  links.is_path(path) and is_simple(path)
}

// Whether a path is simple, and wouldn't be with one more node at either end.
pub spec fn is_prime(links: Links, path: [Int]) -> Bool {
  opaque
  is_simple_path(links, path) and every node in 0..links.node_count {
    not is_simple_path(links, path + [node]) and not is_simple_path(links, [node] + path)
  }
}

// The search for prime paths had more loop-free paths to try than its caller allowed.
pub data TooManyPaths { search_limit: Size }

TooManyPaths is Shown {
  fn text(self) -> Text {
    "the search for prime paths went past its search_limit of {@search_limit} paths"
  }
}

// Fails if `prime_paths` would try more paths than the limit. This makes the same search but keeps
// nothing, since even a few prime paths of a large graph can be long enough to fill the memory.
pub fn check_search_limit(links: Links, search_limit: Size?) fails TooManyPaths {
  claim if fails { search_limit is not none }

  limit = search_limit else return
  terrain = Terrain.new(links)

  // A long trail is slow to extend, since many of its last node's links may lead back into it. So
  // the short paths are counted first, and a map with too many paths mostly has too many of those.
  var longest = 16
  while check_paths_up_to(longest, terrain, limit) { longest *= 4 }
}

// Counts only the paths with at most `longest` nodes. Returns whether any had that many.
fn check_paths_up_to(longest: Int, terrain: Terrain, limit: Size) -> Bool {
  proved require longest > 1

  links = terrain.links
  var trail = Trail.new(links.node_count), tried = 0, has_turned_back = false
  for first in 0..links.node_count {
    trail.push(first, proof_only(links))
    while not trail.nodes.is_empty() {
      invariant trail.fits(links) and trail.is_fresh_from(first)

      if tried == limit { fail TooManyPaths { search_limit: limit } }
      tried += 1
      if trail.nodes.size == longest {
        trail.pop(proof_only(links))
        has_turned_back = true
      }

      trail.advance(terrain)
    }
  }

  has_turned_back
}

// Tries the loop-free paths from each node, depth first, and keeps those that can't grow at either
// end. The stack is a list, so a path can be of any length.
pub fn prime_paths(links: Links) -> List<NodePath> {
  claim result.all_distinct(path => path)
  claim every path: NodePath { result.has(path) == is_prime(links, path) }

  terrain = Terrain.new(links)
  var found = List<NodePath>(), trail = Trail.new(links.node_count)
  for first in 0..links.node_count {
    invariant has_primes_before(links, found, [first])

    trail.push(first, proof_only(links))
    while not trail.nodes.is_empty() {
      invariant trail.fits(links) and trail.is_fresh_from(first)
      invariant has_primes_before(
        links,
        found,
        if trail.nodes.is_empty() { [first + 1] } else { trail.nodes },
      )

      trail.add_prime(terrain, edit found)
      trail.advance(terrain)
    }
  }

  found
}

// What the search needs to know of the graph.
type Terrain {
  links: Links,
  back_links: Links,
  regions: List<u32>,
  next_inside: List<List<u32>>,  // For each link, its node's next one that stays in the region.
}
  claim @back_links.node_count == @links.node_count
  claim every from in 0..@links.node_count {
    every to in 0..@links.node_count { @back_links.has(from, to) == @links.has(to, from) }
  }
  claim runs_downhill(@links, @regions)
  claim @next_inside.size == @links.node_count and every node, places in @next_inside {
    skips_only_exits(places, @links.successors(node), @regions, @regions[node])
  }

// The `graph` package says that its components are numbered this way, but doesn't prove it. With
// only one region, the search would be slower but still right.
fn Terrain.new(links: Links) -> Terrain {
  claim identical(result.links, links)

  var regions = links.to_graph().strongly_connected_components().labels
  if not never_climbs(links, regions) { regions = List.filled(links.node_count, u32(0)) }
  next_inside = List.filled_by(links.node_count, node => {
    next_inside_of(links.successors(node), regions, regions[node])
  })

  Terrain { links, back_links: links.reversed(), regions, next_inside }
}

// For each successor, returns the place of the next one that's in the region, or else their number.
fn next_inside_of(successors: [u32], regions: [u32], region: u32) -> List<u32> {
  claim skips_only_exits(result, successors, regions, region)

  var places = List<u32>()
  for at in 1..=successors.size {
    if at == successors.size or regions[successors[at]] == region { places.grow_to(at, u32(at)) }
  }

  places
}

// Whether no link leads to a region with a higher number.
spec fn runs_downhill(links: Links, regions: [u32]) -> Bool {
  regions.size == links.node_count and every from in 0..links.node_count {
    every to in 0..links.node_count { not links.has(from, to) or regions[to] <= regions[from] }
  }
}

fn never_climbs(links: Links, regions: [u32]) -> Bool {
  claim if result { runs_downhill(links, regions) }

  if regions.size != links.node_count { return false }
  for from, region in regions {
    if links.successors(from).any(to => regions[to] > region) { return false }
  }

  true
}

// The loop-free path that a depth-first search is on.
type Trail {
  nodes: NodePath = [],
  choices_made: List<Int> = [],  // How many successors have been tried, for each of the nodes.
  is_on_trail: List<Bool>,
}

fn Trail.new(node_count: Size) -> Trail { Trail { is_on_trail: List.filled(node_count, false) } }

fn Trail.push(edit self, node: Int, links: ProofOnly<Links>) {
  proved require @fits(links) and 0 <= node < links.node_count and not @nodes.has(node)
  proved require @nodes.is_empty() or @last_choice(links, @nodes.size - 1) == node
  claim @fits(links) and @nodes == old @nodes + [node] and @choices_made == old @choices_made + [0]

  @nodes.push(node)
  @choices_made.push(0)
  @is_on_trail[node] = true
}

fn Trail.pop(edit self, links: ProofOnly<Links>) {
  proved require @fits(links)
  claim @fits(links)
  claim old @nodes.size > 0 and @nodes == (old @nodes)[..old @nodes.size - 1]
  claim @nodes.is_empty() or @last_choice(links, @nodes.size - 1) == (old @nodes)[@nodes.size]

  node = @nodes.pop() else panic("the trail is empty")
  _ = @choices_made.pop()
  @is_on_trail[node] = false
}

// Returns the next of the last node's successors, if any are still to be tried.
fn Trail.next_choice(edit self, links: Links) -> Int? {
  proved require @fits(links) and not @nodes.is_empty()
  spec top = old @nodes.size - 1
  spec tried = (old self).last_choice(links, top)
  claim @fits(links) and @nodes == old @nodes
  claim if result is some(next) {
    tried < next and links.has(@nodes[top], next) and @last_choice(links, top) == next
  }

  claim every skipped in tried + 1..(result else links.node_count) {
    not links.has(@nodes[top], skipped)
  }

  last = @nodes.size - 1
  next = try links.successors(@nodes[last]).get(@choices_made[last])
  @choices_made[last] += 1
  Int(next)
}

// Passes over the last node's successors, from its latest choice to the next one in its region.
fn Trail.skip_exits(edit self, terrain: Terrain) {
  proved require @fits(terrain.links) and not @nodes.is_empty()
  spec top = old @nodes.size - 1
  spec tried = (old self).last_choice(terrain.links, top)
  claim @fits(terrain.links) and @nodes == old @nodes and tried <= @last_choice(terrain.links, top)
  claim every skipped in tried + 1..=@last_choice(terrain.links, top) {
    not terrain.links.has(@nodes[top], skipped)
      or terrain.regions[skipped] != terrain.regions[@nodes[top]]
  }

  last = @nodes.size - 1
  @choices_made[last] = terrain.next_inside[@nodes[last]][@choices_made[last] - 1]
}

// Whether the trail has all of a node's successors.
fn Trail.has_all(self, links: Links, node: Int) -> Bool {
  proved require @flags_its_nodes(links.node_count)
  claim result
    == every next in 0..links.node_count { not links.has(node, next) or @nodes.has(next) }

  links.successors(node).all(next => @is_on_trail[next])
}

// Adds the trail as a loop if it can be closed, or as it is if it can't grow.
fn Trail.add_prime(self, terrain: Terrain, edit found: List<NodePath>) {
  proved require @fits(terrain.links) and not @nodes.is_empty()
  proved require has_primes_before(terrain.links, found, @nodes)
  claim has_primes_before(terrain.links, found, @nodes + [0])

  first = @nodes[0]
  last = @nodes[@nodes.size - 1]
  proof primes_of_stem(terrain.links, @nodes)
  spec before = found
  if terrain.links.successors(last).has(u32(first)) {
    found.push(@nodes + [first])
    proof go_down(terrain.links, before, @nodes, [@nodes + [first]])
  } else if @has_all(terrain.links, last) and @has_all(terrain.back_links, first) {
    found.push(@nodes)
  }
}

// Goes on to the next path that could lead to a prime one, or to an empty trail if its first node
// has no more.
fn Trail.advance(edit self, terrain: Terrain) {
  proved require @fits(terrain.links) and not @nodes.is_empty()
  spec since = old @nodes + [(old self).last_choice(terrain.links, old @nodes.size - 1) + 1]
  claim @fits(terrain.links) and @is_fresh_from((old @nodes)[0])
  claim skips_no_prime(
    terrain.links,
    since,
    if @nodes.is_empty() { [(old @nodes)[0] + 1] } else { @nodes },
  )

  links = terrain.links
  first = @nodes[0]
  while not @nodes.is_empty() {
    invariant @fits(links) and (@nodes.is_empty() or @nodes[0] == first)
    invariant skips_no_prime(
      links,
      since,
      @nodes + [(if @nodes.is_empty() { first } else { @last_choice(links, @nodes.size - 1) }) + 1],
    )

    spec untried = @last_choice(links, @nodes.size - 1) + 1
    next = @next_choice(links) else {
      proof go_up(links, since, @nodes, untried)
      @pop(proof_only(links))
      continue
    }

    proof skip_gap(links, since, @nodes, untried, next)

    if @is_on_trail[next] {
      proof skip_dead_end(links, terrain.regions, since, @nodes, next)
      continue
    }

    // A path that leaves the first node's region can't come back for that node's predecessors. If
    // it has missed one, it could always grow at the front, and so leads to nothing prime.
    is_leaving = terrain.regions[@nodes[@nodes.size - 1]] == terrain.regions[first]
      and terrain.regions[next] != terrain.regions[first]
    if not is_leaving or @has_all(terrain.back_links, first) {
      @push(next, proof_only(links))
      return
    }

    @skip_exits(terrain)
    proof skip_dead_ends(
      links,
      terrain.regions,
      since,
      @nodes,
      next,
      @last_choice(links, @nodes.size - 1) + 1,
    )
  }
}
