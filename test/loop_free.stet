// A large map with no loops gets its fewest walks and steps in seconds.

import tasks
import testwalks { FlowGraph, Options }
import ./checks { check, cpu }
import ./maps

fn main() {
  graph = FlowGraph.new(maps.loop_free(5_000, 9, 100), ["0"], ["4999"])
  plan = tasks.isolated(cpu(30s), () => graph.plan(Options { cover: [:edge_pairs] }))
  check(plan.requirements.size == 450_845 and plan.uncoverable.is_empty(), "wrong requirements")
  check(plan.walks.size == 4_963, "it took {plan.walks.size} walks")
  steps = plan.walks.sum(walk => walk.steps.size)
  check(steps == 581_826, "it took {steps} steps")
}
