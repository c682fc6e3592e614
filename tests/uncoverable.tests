import testwalks { Obstacle, Options, Plan }
import ./helpers { flow, flow_of, options_of, sequences, words_of }
import ./model

fn blocked_by(plan: Plan, reason: Obstacle) -> Text {
  blocked = plan.uncoverable.filter(each => each.reason == reason)
  blocked.map(each => plan.requirements[each.requirement].join("")).join(" ")
}

test "a path that meets several criteria is one requirement" {
  expect words_of(flow("sa af", "s", "f").plan().requirements) == ["sa", "af", "saf"]
}

test "an orphan and a dead end can't be covered" {
  plan = flow("sf of sd", "s", "f").plan()
  expect blocked_by(plan, :no_way_from_a_start) == "of"
  expect blocked_by(plan, :no_way_to_a_finish) == "sd"
  expect plan.uncoverable.size == 2
}

test "an impossible sequence blocks what contains it, and what can't get around it" {
  plan = flow("sa ab bc cf", "s", "f")
    .plan(Options { cover: [:edges, :edge_pairs], impossible: sequences("abc") })
  expect blocked_by(plan, :has_impossible_sequence) == "abc"
  expect blocked_by(plan, :no_way_from_a_start) == "bc cf bcf"
  expect blocked_by(plan, :no_way_to_a_finish) == "sa ab sab"
}

test "a path can't be covered if its only way in rules out its only way out" {
  options = Options { cover: [:edges], impossible: sequences("sabf") }
  expect blocked_by(flow("sa ab bf sf", "s", "f").plan(options), :no_way_to_a_finish) == "sa ab"
  expect flow("sa ab bf sf aa", "s", "f").plan(options).uncoverable.is_empty()
}

test "an impossible sequence has to be a path in the graph" {
  graph = flow("sa af", "s", "f")
  expect graph.plan(Options { impossible: [[]] }) fails :impossible(0, :empty)
  expect graph.plan(Options { impossible: sequences("a x") }) fails :impossible(
    1,
    :unknown_node("x"),
  )
  expect graph.plan(Options { impossible: sequences("sf") }) fails :impossible(
    0,
    :no_edge("s", "f"),
  )
}

test "the obstacles match the model's" (seed: u64) {
  world = model.random_job(seed, 5)
  plan = flow_of(world).plan(options_of(world))
  for requirement, path in words_of(plan.requirements) {
    reach = world.reach(path)
    expected: Obstacle? = if reach.is_coverable or world.has_run(path) {
      none
    } else if not world.is_possible(path) {
      :has_impossible_sequence
    } else if reach.is_reached {
      :no_way_to_a_finish
    } else {
      :no_way_from_a_start
    }

    expect plan.uncoverable.first_where(each => each.requirement == requirement)?.reason == expected
  }
}
