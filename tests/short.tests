import testwalks { Criterion, Options }
import ./helpers {
  flow, flow_of, has_goal_inside_impossible, needs_every_walk, open_paths, options_of, outermost,
  sequences, step_counts, walks_of,
}
import ./model { World }

// The goal "ab" can be reached in two ways here, and the tourist picks the one that takes its own
// walk.
test "a walk that another makes spare is dropped" {
  options = Options { cover: [:edges], impossible: sequences("bb aabb") }
  expect walks_of(flow("aa ab bb", "a", "b").plan(options)) == ["aab"]
}

// The nodes are back, home, search, pay ("$") and the pages p, q and r.
test "a goal in the middle of an impossible sequence can cost a walk for each page" {
  graph = flow("bh hs $b hp sp pb p$ hq sq qb q$ hr sr rb r$", "h", "h")
  options = Options { cover: [:edges], impossible: sequences("bhp$ bhq$ bhr$") }
  plan = graph.plan(options)
  expect plan.walks.size == 3 and step_counts(plan).sum() == 27 and plan.uncoverable.is_empty()

  one_walk = sequences("hpbhsp$bhqbhsq$bhrbhsr$bh")
  after = graph.plan(Options { ..options, already_run: one_walk })
  expect after.walks.is_empty() and after.uncoverable.is_empty()
}

test "a walk that has come the long way goes on by the short one" {
  graph = flow(each("sa am sm mb bf mf", "sm sa am mb bf mf", "sa am sm mf mb bf"), "s", "f")
  expect walks_of(graph.plan(Options { cover: [:edges] })).sorted() == ["samf", "smbf"]
}

// The model takes time that's exponential in the number of paths.
const most_goals = 9

// Each criterion alone, and each mix of them.
const mixes: List<List<Criterion>> = [
  [:edges],
  [:edge_pairs],
  [:prime_paths],
  [:edges, :edge_pairs],
  [:prime_paths, :edges],
  [:edge_pairs, :prime_paths],
  [:edges, :edge_pairs, :prime_paths],
]

test "no walk can be dropped without losing coverage" (seed: u64) {
  world = model.random_job(seed, 6)
  for cover in mixes {
    plan = flow_of(world).plan(Options { ..options_of(world), cover })
    expect needs_every_walk(world, plan)
  }
}

test "there are as few walks as can be, unless a goal is inside an impossible sequence" (
  seed: u64,
) {
  world = model.random_job(seed, 6)
  for cover in mixes {
    plan = flow_of(world).plan(Options { ..options_of(world), cover })
    goals = outermost(open_paths(world, plan))
    if goals.size > most_goals { continue }
    if has_goal_inside_impossible(world, goals) { continue }
    expect plan.walks.size == world.fewest_walks(goals)
  }
}

test "without loops, the steps are the fewest, unless a goal is inside an impossible sequence" (
  seed: u64,
) {
  world = model.random_loop_free_job(seed)
  for cover in mixes {
    plan = flow_of(world).plan(Options { ..options_of(world), cover })
    goals = outermost(open_paths(world, plan))
    if goals.size > most_goals { continue }
    if has_goal_inside_impossible(world, goals) { continue }
    expect plan.walks.size == world.fewest_walks(goals)
    expect plan.walks.sum(walk => walk.steps.size) == world.fewest_steps(goals, plan.walks.size)
  }
}

// The tourist is greedy, so one plan can be well over the least, and it's the total that shows a
// change. The jobs are fixed, so that the total is the same in each run.
test "over many small jobs, the walks take at most 8% more steps than the least possible" {
  cover = each(mixes)
  may_stop_early = each(false, true)
  var jobs = 0, steps = 0, least_steps = 0, seed: u64 = 0
  while jobs < 200 {
    seed += 1
    world = model.random_job(seed, 6, may_stop_early)
    plan = flow_of(world).plan(Options { ..options_of(world), cover })
    goals = outermost(open_paths(world, plan))
    if not (3 <= goals.size <= most_goals) { continue }
    taken = plan.walks.sum(walk => walk.steps.size)
    least = world.fewest_steps(goals, plan.walks.size)
    expect least <= taken < 2 * least
    jobs += 1
    steps += taken
    least_steps += least
  }

  // The mixes are from 3.9% to 7.6% over today.
  expect steps * 100 <= least_steps * 108
}
