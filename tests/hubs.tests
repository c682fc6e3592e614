// A node with many links has its moves split up, which the other tests' graphs are too small for.
// These give the nodes up to 36 links to dead ends, which should change nothing else.

import random
import testwalks { Obstacle, Options, Plan }
import ./helpers { flow_of, options_of, walks_of, words_of }
import ./model { World }

const dead_ends = "ABCDEFGHIJKLMNOPQRSTUVWXYZ0123456789"

// The edges are shuffled, so that a node's other links are spread among the new ones.
fn with_dead_ends(world: World, seed: u64) -> World {
  var rng = random.new(seed), wide = copy world
  for node in world.nodes {
    for dead_end in dead_ends[rng.below(dead_ends.size)..].chars {
      wide.edges.push("{node}{dead_end}")
    }
  }

  rng.shuffle(edit wide.edges)
  wide
}

fn plan_of(world: World, time_limit: Int? = none) -> Plan {
  flow_of(world).plan(Options { ..options_of(world), cover: [:edges, :edge_pairs], time_limit })
}

// What became of each requirement that doesn't go to a dead end.
fn obstacles(plan: Plan) -> Map<Text, Obstacle?> {
  paths = words_of(plan.requirements)
  var found = Map<Text, Obstacle?>()
  for path in paths { found[path] = none }
  for blocked in plan.uncoverable { found[paths[blocked.requirement]] = blocked.reason }
  found.retain((path, _) => not dead_ends.contains(path.last_bytes(1)))
  found
}

// An impossible sequence this short never has a requirement in its middle, so the number of walks
// is the least possible.
fn with_short_bans(world: World) -> World {
  World { ..world, impossible: world.impossible.filter(sequence => sequence.size <= 3) }
}

test "dead ends don't change what can be covered, or why not" (seed: u64) {
  world = model.random_job(seed, 6)
  plan = plan_of(with_dead_ends(world, seed))
  expect obstacles(plan) == obstacles(plan_of(world))
  expect walks_of(plan).all(walk => world.is_allowed_walk(walk))
}

test "dead ends don't change the fewest walks" (seed: u64) {
  world = with_short_bans(model.random_job(seed, 6))
  expect plan_of(with_dead_ends(world, seed)).walks.size == plan_of(world).walks.size
}

test "without loops, dead ends don't change the fewest steps" (seed: u64) {
  world = with_short_bans(model.random_loop_free_job(seed))
  wide = with_dead_ends(world, seed)
  expect walks_of(plan_of(wide)).join("").size == walks_of(plan_of(world)).join("").size
}

// Going by "a" passes more junctions than going by "b" and "c", but takes fewer steps.
fn walks_past_hub(edges: [Text], already_run: [Text]) -> List<Text> {
  var hub_edges: List<Text> = ["sa", "ae", "sb", "bc", "ce", "ef"]
  for dead_end in dead_ends.chars { hub_edges.push("a{dead_end}") }
  world = World { nodes: [], edges: hub_edges + edges, starts: "s", finishes: "f", already_run }
  walks_of(flow_of(world).plan(Options { ..options_of(world), cover: [:edges] }))
}

test "a walk gets to its goal by the fewest steps, even if that's through a hub" {
  expect walks_past_hub(["eg", "gf"], ["saef", "sbcef"]) == ["saegf"]
}

test "a walk leaves a loop by the fewest steps, even if that's through a hub" {
  expect walks_past_hub(["es", "ss"], ["saesbcef"]) == ["ssaef"]
}

test "dead ends don't change what's too long, or the time that it needs" (seed: u64) {
  var rng = random.new(seed), world = model.random_job(seed, 6)
  world.add_times(edit rng)
  time_limit = 1 + rng.below(plan_of(world).walks.map(walk => walk.time).max() else 1)
  plan = plan_of(with_dead_ends(world, seed), time_limit)
  expect obstacles(plan) == obstacles(plan_of(world, time_limit))
  expect walks_of(plan)
    .all(walk => world.is_allowed_walk(walk) and world.time_of(walk) <= time_limit)
}
