import testwalks { Criterion, Options, Plan }
import ./helpers { flow, flow_of, options_of, sequences, walks_of, words_of }
import ./model { World }

// The requirements that the new walks have to cover.
fn open_paths(world: World, plan: Plan) -> List<Text> {
  words_of(plan.requirements).filter(path => {
    world.reach(path).is_coverable and not world.already_run.any(walk => walk.contains(path))
  })
}

// The goal "ab" can be reached in two ways here, and the tour picks the one that takes its own
// walk.
test "a walk that another makes spare is dropped" {
  options = Options { cover: [:edges], impossible: sequences("bb aabb") }
  expect walks_of(flow("aa ab bb", "a", "b").plan(options)) == ["aab"]
}

test "no walk can be dropped without losing coverage" (seed: u64, criterion: Criterion) {
  world = model.random_job(seed, 6)
  plan = flow_of(world).plan(Options { ..options_of(world), cover: [criterion] })
  walks = walks_of(plan)
  open = open_paths(world, plan)
  for walk in walks {
    expect open.any(path => walks.filter(each => each.contains(path)) == [walk])
  }
}

test "there are as few walks as can be, unless an impossible sequence contains an open path" (
  seed: u64,
  criterion: Criterion,
) {
  world = model.random_job(seed, 6)
  plan = flow_of(world).plan(Options { ..options_of(world), cover: [criterion] })
  open = open_paths(world, plan)

  // The model takes time that's exponential in the number of paths.
  if open.size > 9 { return }
  if open.any(path => world.impossible.any(sequence => sequence.contains(path))) { return }
  expect plan.walks.size == world.fewest_walks(open)
}
