import random
import testwalks { Criterion, Options, Plan, Walk }
import ./helpers { blocked, flow, flow_of, options_of, refusal, sequences, small_shop, walks_of }
import ./model

fn after(runs: Str, cover: [Criterion] = Criterion.all) -> Options {
  Options { cover, already_run: sequences(runs) }
}

// Each requirement that the walk covers, and the step that it begins at.
fn covers(plan: Plan, walk: Walk) -> List<(Text, Size)> {
  walk.covers.map(cover => (plan.requirements[cover.requirement].join(""), cover.at)).sorted()
}

test "a walk that stopped early has its time and its covers, and those need no new walk" {
  plan = small_shop(after("hcici", [:edge_pairs]))
  expect plan.already_run.map(walk => walk.time) == [5]
  expect covers(plan, plan.already_run[0]) == [("cic", 1), ("hci", 0), ("ici", 2)]
  expect walks_of(plan) == ["hicp"]
  expect covers(plan, plan.walks[0]) == [("hic", 0), ("icp", 1)]
}

test "what a walk had only begun isn't covered, and the new walk begins at a start" {
  plan = flow("sa ab bf", "s", "f").plan(after("sab"))
  expect covers(plan, plan.already_run[0]) == [("ab", 1), ("sa", 0), ("sab", 0)]
  expect walks_of(plan) == ["sabf"]
}

test "a walk that stopped early keeps its place among the finished ones" {
  plan = flow("sa ab bf", "s", "f").plan(after("sab sabf"))
  expect plan.already_run.map(walk => walk.steps) == sequences("sab sabf")
  expect plan.walks.is_empty()
}

test "the way on from where a walk stopped is still to be covered" {
  graph = flow("sa sb am bm mf", "s", "f")
  expect walks_of(graph.plan(after("sam", [:edges]))) == ["sbmf"]
  expect walks_of(graph.plan(after("sam", [:edge_pairs]))).sorted() == ["samf", "sbmf"]
  expect walks_of(graph.plan(after("sam sbm", [:edges]))) is ["samf"] | ["sbmf"]
}

test "a walk of one step covers nothing, and changes no new walk" {
  plan = small_shop(after("h"))
  expect plan.already_run == [Walk { steps: ["h"], covers: [], time: 1 }]
  expect plan.walks == small_shop(Options {}).walks
}

test "a walk that stopped early counts under a time limit" {
  options = Options { ..after("hic", [:edge_pairs]), times: [("i", 2), ("p", 5)], time_limit: 10 }
  plan = small_shop(options)
  expect plan.already_run.map(walk => walk.time) == [4]
  expect walks_of(plan) == ["hcicp"] and plan.walks[0].time == 10
  expect blocked(plan) == [("hcp", :has_impossible_sequence), ("ici", :too_long(12))]
}

test "the refusal of a submitted walk says which walk and why" {
  expect refusal(() => small_shop(Options { already_run: [[]] })) == "already_run[0] is empty"
  expect refusal(() => small_shop(after("ic"))) == "already_run[0] doesn't begin at a start"
  expect refusal(() => small_shop(after("hp")))
    == "already_run[0] goes from \"h\" to \"p\", which isn't an edge"
  expect refusal(() => small_shop(after("ht")))
    == "already_run[0] has \"t\", which isn't in the graph"
  expect refusal(() => small_shop(Options { ..after("hcic"), impossible: sequences("cic") }))
    == "already_run[0] has the impossible sequence c > i > c"
}

test "a submitted walk with several flaws is refused for the one that's checked first" {
  impossible = sequences("cic")
  expect small_shop(Options { ..after("h cicht"), impossible }) fails :already_run(
    1,
    :unknown_node("t"),
  )
  expect small_shop(Options { ..after("h cich"), impossible }) fails :already_run(
    1,
    :no_edge("c", "h"),
  )
  expect small_shop(Options { ..after("h cic"), impossible }) fails :already_run(
    1,
    :not_from_a_start,
  )
}

test "what a walk covered on its way into a dead end isn't listed as uncoverable" {
  plan = flow("sf sd de", "s", "f").plan(Options { ..after("sd"), time_limit: each(none, 2) })
  expect covers(plan, plan.already_run[0]) == [("sd", 0)]
  expect blocked(plan) == [("de", :no_way_to_a_finish), ("sde", :no_way_to_a_finish)]
  expect walks_of(plan) == ["sf"]
}

test "what a walk covered just short of an impossible sequence isn't listed as uncoverable" {
  options = Options { ..after("sab", [:edges]), impossible: sequences("sabf") }
  plan = flow("sa ab bf", "s", "f").plan(options)
  expect blocked(plan) == [("bf", :no_way_from_a_start)]
  expect plan.walks.is_empty()
}

test "a dead end is listed until a walk into it is submitted, and the new walk is the same" {
  graph = flow("hc cp ce", "h", "p")
  before = graph.plan(Options { cover: [:edges] })
  expect blocked(before) == [("ce", :no_way_to_a_finish)] and walks_of(before) == ["hcp"]
  plan = graph.plan(after("hce", [:edges]))
  expect plan.uncoverable.is_empty() and walks_of(plan) == ["hcp"]
}

test "a planned walk that's stopped at any step keeps just the covers that it had completed" (
  seed: u64,
) {
  var rng = random.new(seed), world = model.random_job(seed, 6)
  before = flow_of(world).plan(options_of(world))
  whole = rng.choice(before.walks) else return
  done = 1 + rng.below(whole.steps.size)
  world.already_run.push(whole.steps[..done].join(""))
  plan = flow_of(world).plan(options_of(world))
  covers =
    whole.covers.filter(cover => cover.at + plan.requirements[cover.requirement].size <= done)
  expect plan.already_run
    == before.already_run + [Walk { steps: whole.steps[..done], covers, time: done }]
  expect plan.uncoverable == before.uncoverable
}
