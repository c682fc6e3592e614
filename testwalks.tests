// The search never gives the audit a bad plan, so these spoil a good one by hand.

fn short_loop() -> FlowGraph { FlowGraph.new([("s", "s"), ("s", "f")], ["s"], ["f"]) }

type Spoiler = no_start | no_finish | false_edge | wrong_place | unknown_cover | lost_walk | both

test "the audit refuses a spoiled plan" {
  graph = short_loop()
  var plan = graph.plan(Options { cover: [:edges] })
  expect graph.passes_audit(plan, Options {})

  match each(Spoiler.all) {
    :no_start => plan.walks.push(Walk { steps: ["f"], covers: [], time: 1 })
    :no_finish => plan.walks.push(Walk { steps: ["s"], covers: [], time: 1 })
    :false_edge => plan.walks[0].steps.push("f")
    :wrong_place => plan.walks[0].covers[0].at += 1
    :unknown_cover => plan.walks[0].covers.push(Cover { requirement: 2, at: 0 })
    :lost_walk => plan.walks.clear()
    :both => plan.uncoverable.push(Uncoverable { requirement: 0, reason: :no_way_from_a_start })
  }

  expect not graph.passes_audit(plan, Options {})
}

test "the audit refuses a walk with an impossible sequence anywhere in it" {
  plan = short_loop().plan(Options { cover: [:edges] })
  sequence: Steps = each(["s", "s"], ["s", "f"], ["f"], ["s", "s", "f"])
  expect not short_loop().passes_audit(plan, Options { impossible: [sequence] })
}

test "the audit refuses a new walk that's over the time limit" {
  plan = short_loop().plan(Options { cover: [:edges] })
  expect short_loop().passes_audit(plan, Options { time_limit: 3 })
  expect not short_loop().passes_audit(plan, Options { time_limit: 2 })
}
