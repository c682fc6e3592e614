// A small plan takes little memory, even if the plan without a time limit would be huge.

import tasks
import testwalks { FlowGraph, Options }
import ./checks { check, check_count }
import ./maps

fn main() {
  graph = FlowGraph.new(maps.list_with_way_back(50_000, 1_000), ["list"], ["done"])
  options = Options { cover: [:edges], time_limit: 30 }
  plan = tasks.isolated(tasks.Limits { memory: 200 << 20 }, () => graph.plan(options))
  check_count("walks", plan.walks.size, 50_000)
  check(plan.walks.all(walk => walk.steps.size == 3), "a walk went the long way")
  check_count("uncoverable", plan.uncoverable.size, 1_001)
  check(plan.uncoverable.all(each => each.reason == :too_long(1_006)), "a reason was wrong")
}
