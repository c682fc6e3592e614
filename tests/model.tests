// A slow, plain reading of the spec, which shares no code with the package. Each node's name is one
// letter, and a path is a word.

import random

pub data World {
  nodes: List<Text>,
  edges: List<Text>,
  starts: Text,
  finishes: Text,
  impossible: List<Text> = [],
  already_run: List<Text> = [],
  times: List<(Text, Int)> = [],
}

// Makes a graph that may have self-loops, dead ends and parts that no start leads to.
pub fn random_world(edit rng: random.Rng, max_nodes: Size) -> World {
  letters = "abcdefgh"[..1 + rng.below(max_nodes)].char_list().map(letter => "{letter}")
  var edges = List<Text>(), nodes = List<Text>()
  is_mostly_forward = rng.below(2) == 0
  for _ in 0..=rng.below(2 * letters.size + 2) {
    var ends = [letters[rng.below(letters.size)], letters[rng.below(letters.size)]]
    if is_mostly_forward and rng.below(5) > 0 { ends.sort() }
    edges.push_unique(ends.join(""))
    for node in ends { nodes.push_unique(node) }
  }

  nodes.sort()
  starts = nodes.filter(node => node == nodes[0] or rng.below(5) == 0).join("")
  finishes = nodes.filter(node => node == nodes[nodes.size - 1] or rng.below(5) == 0).join("")
  World { nodes, edges, starts, finishes }
}

// Adds up to two nodes that have no edges, anywhere among the starts and the finishes.
pub fn World.add_lone_nodes(edit self, edit rng: random.Rng) {
  for node in ["y", "z"][..rng.below(3)] {
    @nodes.push(node)
    @starts.insert(rng.below(@starts.size + 1), node)
    @finishes.insert(rng.below(@finishes.size + 1), node)
  }
}

// Marks a few paths of up to five nodes as impossible.
pub fn World.add_impossible(edit self, edit rng: random.Rng) {
  for _ in 0..rng.below(4) {
    var path = copy @nodes[rng.below(@nodes.size)]
    for _ in 0..[0, 1, 1, 2, 2, 2, 3, 3, 4][rng.below(9)] {
      longer = @one_step_longer(path)
      if not longer.is_empty() { path = longer[rng.below(longer.size)] }
    }

    @impossible.push(path)
  }
}

// Follows a few edges from a start.
fn World.wander(self, edit rng: random.Rng) -> Text {
  var walk = copy @starts[rng.below(@starts.size)..][..1]
  for _ in 0..rng.below(8) {
    longer = @one_step_longer(walk)
    if not longer.is_empty() { walk = longer[rng.below(longer.size)] }
  }

  walk
}

// Wanders a few times, and submits the allowed walks that come of it.
pub fn World.add_already_run(edit self, edit rng: random.Rng) {
  for _ in 0..rng.below(5) {
    walk = @wander(edit rng)
    if @is_allowed_walk(walk) { @already_run.push(walk) }
  }
}

// Submits up to two walks that stop at any node, anywhere among the others.
pub fn World.add_stopped_early(edit self, edit rng: random.Rng) {
  for _ in 0..rng.below(3) {
    walk = @wander(edit rng)
    if @is_possible(walk) { @already_run.insert(rng.below(@already_run.size + 1), walk) }
  }
}

pub fn World.has_run(self, path: Str) -> Bool { @already_run.any(walk => walk.contains(path)) }

// Gives most of the nodes a time, which may be tiny or huge.
pub fn World.add_times(edit self, edit rng: random.Rng) {
  most = [1, 3, 10, 1_000_000][rng.below(4)]
  for node in @nodes {
    if rng.below(4) > 0 { @times.push((node, 1 + rng.below(most))) }
  }

  rng.shuffle(edit @times)
}

pub fn World.time_of(self, walk: Str) -> Int {
  walk.char_list().sum(node => @times.first_where(entry => entry.0 == "{node}")?.1 else 1)
}

// A graph, with some impossible sequences and some walks that have been run.
pub fn random_job(seed: u64, max_nodes: Size, may_stop_early: Bool = true) -> World {
  var rng = random.new(seed), world = random_world(edit rng, max_nodes)
  world.add_impossible(edit rng)
  world.add_already_run(edit rng)
  if may_stop_early { world.add_stopped_early(edit rng) }
  world
}

// A chain with some shortcuts, so that it has no loops, and routes of many lengths.
pub fn random_loop_free_job(seed: u64) -> World {
  var rng = random.new(seed), edges = List<Text>()
  nodes = "abcdefgh".char_list().map(letter => "{letter}")
  for to in 1..nodes.size {
    for from in 0..to {
      if from == to - 1 or rng.below(4) == 0 { edges.push(nodes[from] + nodes[to]) }
    }
  }

  rng.shuffle(edit edges)
  var world = World { nodes, edges, starts: "a", finishes: "h" }
  world.add_impossible(edit rng)

  // The more that has been run, the more choice there is of routes to what's left.
  for _ in 0..rng.below(40) { world.add_already_run(edit rng) }
  world.add_stopped_early(edit rng)
  world
}

pub fn World.one_step_longer(self, path: Str) -> List<Text> {
  @edges.filter(edge => path.ends_with(edge[..1])).map(edge => "{path}{edge[1..]}")
}

pub fn World.edge_pairs(self) -> List<Text> { @edges.flat_map(edge => @one_step_longer(edge)) }

pub fn World.prime_paths(self) -> List<Text> {
  var simple = List<Text>(), newest = @nodes
  while not newest.is_empty() {
    simple.extend(newest)
    newest = newest.flat_map(path => @one_step_longer(path)).filter(path => is_simple(path))
  }

  simple.filter(path => not simple.any(other => other != path and other.contains(path)))
}

// Counts the loop-free paths that the search for prime paths tries. It tries them all, except that
// it only goes where it couldn't come back from once it has used each way in to its first node.
pub fn World.tried_paths(self) -> Int {
  var count = 0, newest = @nodes
  while not newest.is_empty() {
    count += newest.size
    newest = newest.flat_map(path => @one_step_longer(path)).filter(path => {
      first = path[..1]
      before = path[..path.size - 1]
      last = path.last_bytes(1)
      ways_in = @edges.filter(edge => edge.ends_with(first))
      not before.contains(last)
        and (@leads(last, first) or ways_in.all(edge => before.contains(edge[..1])))
    })
  }

  count
}

fn World.leads(self, from: Str, to: Str) -> Bool {
  World { nodes: [], edges: @edges, starts: from, finishes: "" }.reach(to).is_reached
}

// Puts paths in dictionary order, where nodes rank by their first mention. `key` gives the part of
// a path that's compared.
fn World.in_order(self, paths: [Text], key: fn(Str) -> Text) -> List<Text> {
  mentions = @edges.join("") + @starts
  paths.sorted_by(
    path => key(path).bytes.map(node => mentions.find(node) else panic("no such node"))
  )
}

pub fn World.ordered_edges(self) -> List<Text> { @in_order(@edges, path => path) }

pub fn World.ordered_edge_pairs(self) -> List<Text> { @in_order(@edge_pairs(), path => path) }

pub fn World.ordered_prime_paths(self) -> List<Text> {
  @in_order(@prime_paths(), path => {
    is_loop = path.size > 1 and path[0] == path[path.size - 1]
    copy if is_loop { path[..path.size - 1] } else { path }
  })
}

// No node comes twice, except that the last may be the first.
fn is_simple(path: Str) -> Bool {
  for later in 0..path.size {
    for earlier in 0..later {
      are_the_ends = earlier == 0 and later == path.size - 1
      if path[earlier] == path[later] and not are_the_ends { return false }
    }
  }

  true
}

pub fn World.is_possible(self, path: Str) -> Bool {
  not @impossible.any(sequence => path.contains(sequence))
}

// Whether an allowed walk from a start contains the path, and whether one goes on to a finish.
pub data Reach { is_reached: Bool = false, is_coverable: Bool = false }

// Tries every walk, but remembers only as many of its last nodes as could still matter.
pub fn World.reach(self, path: Str) -> Reach {
  memory = max(path.size, @impossible.map(sequence => sequence.size).max() else 0)
  var reach = Reach {}, seen = Set<(Text, Bool)>()
  var pending = @starts.char_list().map(start => ("{start}", false))
  while pending.pop() is some((tail, had_path)) {
    has_path = had_path or tail.ends_with(path)
    if not @is_possible(tail) or not seen.add((tail, has_path)) { continue }
    if has_path { reach.is_reached = true }
    if has_path and @finishes.contains(tail.last_bytes(1)) { reach.is_coverable = true }
    for longer in @one_step_longer(tail) {
      pending.push((copy longer.last_bytes(memory), has_path))
    }
  }

  reach
}

// Returns the least time of any allowed walk that contains the path. It tries every walk, quickest
// first, and remembers only as many of its last nodes as could still matter.
pub fn World.least_time(self, path: Str) -> Int? {
  memory = max(path.size, @impossible.map(sequence => sequence.size).max() else 0)
  var seen = Set<(Text, Bool)>()
  var pending = @starts.char_list().map(start => (@time_of("{start}"), "{start}", false))
  while pending.find_min_by(walk => walk.0) is some(quickest) {
    (time, tail, had_path) = pending.swap_remove(quickest)
    has_path = had_path or tail.ends_with(path)
    if not @is_possible(tail) or not seen.add((tail, has_path)) { continue }
    if has_path and @finishes.contains(tail.last_bytes(1)) { return time }
    for longer in @one_step_longer(tail) {
      pending.push(
        (time + @time_of(longer.last_bytes(1)), copy longer.last_bytes(memory), has_path)
      )
    }
  }

  none
}

pub fn World.is_allowed_walk(self, walk: Str) -> Bool {
  for at in 1..walk.size {
    if not @edges.has(walk[at - 1..at + 1]) { return false }
  }

  has_its_ends = @starts.contains(walk.first_bytes(1)) and @finishes.contains(walk.last_bytes(1))
  not walk.is_empty() and has_its_ends and @is_possible(walk)
}

// Returns the least number of walks that cover all of a few paths. It tries every walk, with a bit
// for each path that has been covered so far.
pub fn World.fewest_walks(self, paths: [Text]) -> Int {
  memory = (paths + @impossible).map(path => path.size).max() else 1
  var count = 0, reachable = Set.of([0])
  while not reachable.has((1 << paths.size) - 1) {
    var seen = Set<(Text, Int)>(), pending = List<(Text, Int)>()
    for bits in reachable {
      pending.append(@starts.char_list().map(start => ("{start}", bits)))
    }

    while pending.pop() is some((tail, bits_before)) {
      var bits = bits_before
      for index, path in paths {
        if tail.ends_with(path) { bits |= 1 << index }
      }

      if not @is_possible(tail) or not seen.add((tail, bits)) { continue }
      if @finishes.contains(tail.last_bytes(1)) { reachable.add(bits) }
      for longer in @one_step_longer(tail) { pending.push((copy longer.last_bytes(memory), bits)) }
    }

    count += 1
  }

  count
}

// Returns the least number of steps in which at most `walk_limit` walks can cover a few paths. It
// tries every walk, shortest first, and may begin another wherever one could finish.
pub fn World.fewest_steps(self, paths: [Text], walk_limit: Int) -> Int {
  if paths.is_empty() { return 0 }
  memory = (paths + @impossible).map(path => path.size).max() else 1
  starts = @starts.char_list().map(start => "{start}")
  var steps = 0, seen = Set<(Text, Int, Int)>(), newest = starts.map(start => (start, 0, 1))
  while not newest.is_empty() {
    steps += 1
    var next = List<(Text, Int, Int)>()
    for (tail, bits_before, walks) in newest {
      var bits = bits_before
      for index, path in paths {
        if tail.ends_with(path) { bits |= 1 << index }
      }

      if not @is_possible(tail) or not seen.add((tail, bits, walks)) { continue }
      if @finishes.contains(tail.last_bytes(1)) {
        if bits == (1 << paths.size) - 1 { return steps }
        if walks < walk_limit { next.append(starts.map(start => (start, bits, walks + 1))) }
      }

      for longer in @one_step_longer(tail) {
        next.push((copy longer.last_bytes(memory), bits, walks))
      }
    }

    newest = next
  }

  panic("that many walks can't cover the paths")
}
