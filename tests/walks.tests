import random
import testwalks { Cover, Options }
import ./helpers { blocked, flow, flow_of, options_of, sequences, walks_of, words_of }
import ./model

test "a while loop is skipped once, and gone round twice" {
  expect walks_of(flow("sa ab ba af", "s", "f").plan()).sorted() == ["sababaf", "saf"]
}

test "a walk may go on from a finish, and through a start" {
  expect walks_of(flow("ab ba", "a", "b").plan()) == ["abab"]
}

test "a walk may be a single node" { expect walks_of(flow("", "a", "a").plan()) == ["a"] }

test "two choices in a row take two walks for their edges, and four for their pairs" {
  graph = flow("sa sb am bm mc md cf df", "s", "f")
  expect graph.plan(Options { cover: [:edges] }).walks.size == 2
  expect graph.plan(Options { cover: [:edge_pairs] }).walks.size == 4
}

test "a walk takes the long way round an impossible sequence" {
  options = Options { cover: [:edges], impossible: sequences("saf aaa") }
  expect walks_of(flow("sa aa af", "s", "f").plan(options)) == ["saaf"]
}

test "an edge is covered even if every longer path through it is uncoverable" {
  expect walks_of(flow("sf fd", "s", "f").plan()) == ["sf"]
}

test "prime paths alone give no walk if the only one goes past the finish" {
  graph = flow("hc cp pr", "h", "p")
  alone = graph.plan(Options { cover: [:prime_paths] })
  expect words_of(alone.requirements) == ["hcpr"] and alone.walks.is_empty()
  expect blocked(alone) == [("hcpr", :no_way_to_a_finish)]

  with_edges = graph.plan(Options { cover: [:prime_paths, :edges] })
  expect walks_of(with_edges) == ["hcp"]
  expect blocked(with_edges) == [("hcpr", :no_way_to_a_finish), ("pr", :no_way_to_a_finish)]
}

test "there are no walks if nothing is asked for, or every start is impossible" {
  expect flow("sf", "s", "f").plan(Options { cover: [] }).walks.is_empty()
  expect flow("sf", "s", "f").plan(Options { impossible: sequences("s") }).walks.is_empty()
}

test "the walks are allowed, and cover all that the model says can be or has been" (seed: u64) {
  world = model.random_job(seed, 6)
  plan = flow_of(world).plan(options_of(world))
  walks = walks_of(plan) + world.already_run
  expect walks_of(plan).all(walk => world.is_allowed_walk(walk))
  for path in words_of(plan.requirements) {
    expect walks.any(walk => walk.contains(path))
      == (world.reach(path).is_coverable or world.has_run(path))
  }
}

test "a walk says what it covers, and where" {
  plan = flow("sa aa af", "s", "f").plan(Options { cover: [:prime_paths] })
  expect words_of(plan.requirements) == ["saf", "aa"]
  expect walks_of(plan).sorted() == ["saaf", "saf"]
  for walk in plan.walks {
    expected = if walk.steps.size == 3 {
      Cover { requirement: 0, at: 0 }
    } else {
      Cover { requirement: 1, at: 1 }
    }

    expect walk.covers == [expected]
  }
}

test "a walk's covers are what a plain search finds in it" (seed: u64) {
  world = model.random_job(seed, 6)
  plan = flow_of(world).plan(options_of(world))
  for walk in plan.walks + plan.already_run {
    var expected = List<Cover>()
    for requirement, path in words_of(plan.requirements) {
      if walk.steps.join("").find_bytes(path) is some(at) {
        expected.push(Cover { requirement, at })
      }
    }

    expect walk.covers.sorted_by(cover => cover.requirement) == expected
  }
}

// The proofs say nothing of a call that panics, so this tries the inputs that the others leave out.
test "lone nodes and repeats in the input still give a plan, and the repeats change nothing" (
  seed: u64,
) {
  var rng = random.new(seed), world = model.random_world(edit rng, 8)
  world.add_lone_nodes(edit rng)
  world.add_impossible(edit rng)
  world.add_already_run(edit rng)
  world.add_stopped_early(edit rng)
  plan = flow_of(world).plan(options_of(world))
  expect walks_of(plan).all(walk => world.is_allowed_walk(walk))

  world.edges += world.edges.reversed()
  world.starts += copy world.starts
  world.finishes += copy world.finishes
  world.impossible += world.impossible.reversed()
  expect flow_of(world).plan(options_of(world)) == plan
}
