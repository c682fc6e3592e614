// How the scripts time a call, and check its answer.

import tasks
import testwalks { FlowGraph, Options, Plan }

// Stops a call that has had this much of the processor, however busy the machine is.
pub fn cpu(limit: Duration) -> tasks.Limits { tasks.Limits { cpu: :total(limit) } }

pub fn plan_within(limit: Duration, graph: FlowGraph, options: Options) -> Plan {
  tasks.isolated(cpu(limit), () => graph.plan(options))
}

pub fn step_count(plan: Plan) -> Int { plan.walks.sum(walk => walk.steps.size) }

data Wrong { what: Text }

Wrong is Shown {
  fn text(self) -> Text { @what }
}

pub fn check(is_right: Bool, what: Str) {
  if not is_right { fail Wrong { what } }
}

pub fn check_count(what: Str, found: Int, expected: Int) {
  check(found == expected, "{what}: {found}, and not {expected}")
}

pub fn check_at_most(what: Str, found: Int, most: Int) {
  check(found <= most, "{what}: {found}, which is over {most}")
}
