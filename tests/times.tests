import random
import testwalks { Options, Plan, TooManyPaths }
import ./helpers { flow, flow_of, options_of, refusal, sequences, walks_of }
import ./model

fn ring_plan(options: Options) -> Plan { flow("ab bc ca", "a", "c").plan(options) }

test "with no times, a walk's time is its number of steps" {
  plan = ring_plan(Options { already_run: sequences("abc") })
  expect plan.walks.map(walk => walk.time) == [6]
  expect plan.already_run.map(walk => walk.time) == [3]
}

test "a node counts at each visit, and the same time given twice counts once" {
  plan = ring_plan(Options { times: [("a", 2), ("a", 2)] })
  expect walks_of(plan) == ["abcabc"] and plan.walks[0].time == 8
  expect ring_plan(Options { times: [("c", 1_000_000), ("b", 1)] }).walks[0].time == 2_000_004
}

test "a time has to be for a node, in range, and the only one for that node" {
  expect ring_plan(Options { times: [("z", 1)] }) fails :times(0, :unknown_node("z"))
  expect ring_plan(Options { times: [("a", 2), ("a", 3)] }) fails :times(1, :conflict("a", 3, 2))
  time = each(0, -1, 1_000_001, Int.min_value(), Int.max_value())
  expect refusal(() => ring_plan(Options { times: [("a", time)] }))
    == "times[0] gives \"a\" a time of {time}, which isn't from 1 to 1,000,000"
}

test "the refusal of a time says which entry and why" {
  expect refusal(() => ring_plan(Options { times: [("a", 1), ("z", 0)] }))
    == "times[1] is for \"z\", which isn't in the graph"
  expect refusal(() => ring_plan(Options { times: [("a", 1), ("b", 5), ("a", 3)] }))
    == "times[2] gives \"a\" a time of 3, but it was already given 1"
}

test "a time limit has to be at least 1" {
  limit = each(0, -1, Int.min_value())
  expect ring_plan(Options { time_limit: limit }) fails :time_limit(_)
  expect refusal(() => ring_plan(Options { time_limit: limit }))
    == "time_limit is {limit}, which is below 1"
}

test "a huge time limit changes no walk, and doesn't lift the search limit" {
  options = Options {
    times: [("a", 2), ("a", 2)],
    time_limit: each(1_000_000_000_000, Int.max_value()),
  }

  plan = ring_plan(Options { ..options, search_limit: 9 })
  expect walks_of(plan) == ["abcabc"] and plan.walks[0].time == 8
  expect ring_plan(Options { ..options, search_limit: 8 }) fails TooManyPaths { .. }
}

test "the sequences are refused first, then the times in order, and then the limit" {
  times: List<(Text, Int)> = [("a", 2), ("a", 3), ("b", 0), ("z", 1)]
  expect ring_plan(Options { times, impossible: sequences("ac") }) fails :impossible(0, _)
  expect ring_plan(Options { times, already_run: sequences("bc") }) fails :already_run(0, _)
  expect ring_plan(Options { times, search_limit: 0 }) fails :times(1, _)
  expect ring_plan(Options { times, time_limit: 0 }) fails :times(1, _)
  expect ring_plan(Options { time_limit: 0, search_limit: 0 }) fails :time_limit(0)
}

test "times change no walk, and each walk reports the model's time" (seed: u64) {
  var rng = random.new(seed), world = model.random_job(seed, 6)
  untimed = flow_of(world).plan(options_of(world))
  world.add_times(edit rng)
  plan = flow_of(world).plan(options_of(world))
  expect walks_of(plan) == walks_of(untimed) and plan.uncoverable == untimed.uncoverable
  for walk in plan.walks + plan.already_run {
    expect walk.time == world.time_of(walk.steps.join(""))
  }
}
