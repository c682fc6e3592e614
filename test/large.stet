// Plans large graphs, and checks how many walks and steps they take.

import random
import testwalks { FlowGraph, Options, Plan, Steps }

data WrongCount { expected: Int, found: Int }

fn check(expected: Int, found: Int) {
  if found != expected { fail WrongCount { expected, found } }
}

fn step_count(plan: Plan) -> Int { plan.walks.sum(walk => walk.steps.size) }

data TooLong { steps: Int, limit: Int }

fn check_steps(plan: Plan, limit: Int) {
  if step_count(plan) > limit { fail TooLong { steps: step_count(plan), limit } }
}

// Each way through a row of two-way choices is a prime path, and needs a walk of its own. One
// impossible sequence rules out a quarter of them.
fn row_of_choices() {
  var edges = List<(Text, Text)>()
  for n in 0..15 {
    for side in ["left {n}", "right {n}"] { edges.extend([("{n}", side), (side, "{n + 1}")]) }
  }

  options = Options { cover: [:prime_paths], impossible: [["left 3", "4", "left 4"]] }
  plan = FlowGraph.new(edges, ["0"], ["15"]).plan(options)
  check(24_576, plan.walks.size)
  check(8_192, plan.uncoverable.size)
}

// If every screen links to every screen, itself included, then one walk covers all the edge pairs.
fn fully_linked() {
  var edges = List<(Text, Text)>()
  for from in 0..40 {
    for to in 0..40 { edges.push(("{from}", "{to}")) }
  }

  plan = FlowGraph.new(edges, ["0"], ["39"]).plan(Options { cover: [:edge_pairs] })
  check(1, plan.walks.size)
  check(64_000, plan.walks[0].covers.size)

  // A step completes at most one pair, so this allows 5% more steps than any walk would need.
  check_steps(plan, 67_200)
}

// One walk has to take each step once, and another has to take each three times in a row.
fn repeatable_steps() {
  var edges = List<(Text, Text)>()
  for n in 0..=2_000 { edges.push(("{n}", "{n}")) }
  for n in 0..2_000 { edges.push(("{n}", "{n + 1}")) }
  plan = FlowGraph.new(edges, ["0"], ["2000"]).plan()
  check(2, plan.walks.size)
  check(4 * 2_001, step_count(plan))
}

// The loops from all 300 nodes overlap in 600 steps, and the last of them ends at the finish.
fn ring() {
  plan = FlowGraph.new(List.filled_by(300, n => ("{n}", "{(n + 1) % 300}")), ["0"], ["299"]).plan()
  check(1, plan.walks.size)
  check(600, step_count(plan))
}

// Each screen links to the next, and to two at random.
fn screens(count: Int) -> FlowGraph {
  var edges = List<(Text, Text)>(), rng = random.new(1)
  for n in 0..count {
    for to in [(n + 1) % count, rng.below(count), rng.below(count)] { edges.push(("{n}", "{to}")) }
  }

  FlowGraph.new(edges, ["0"], ["{count - 1}"])
}

// Nobody knows the least for these, so each limit is 3% over what the plan takes today.
fn tangled_screens() {
  check_steps(screens(2_000).plan(Options { cover: [:edge_pairs] }), 33_200)
  app = screens(16)
  check_steps(app.plan(), 61_300)
  impossible = app.edge_pairs().chunks(25).map(pairs => pairs[pairs.size - 1])
  check_steps(app.plan(Options { impossible }), 45_100)
}

// One walk visits each page once, and goes home after each. Forbidding it to go straight back to
// the same page costs nothing.
fn hub() {
  var edges = List<(Text, Text)>()
  for page in 0..50_000 { edges.extend([("home", "{page}"), ("{page}", "home")]) }
  impossible: List<Steps> = List.filled_by(50_000, page => ["{page}", "home", "{page}"])
  plan = FlowGraph.new(edges, ["home"], ["home"]).plan(Options { cover: [:edges], impossible })
  check(1, plan.walks.size)
  check(100_001, step_count(plan))
}

fn main() {
  row_of_choices()
  fully_linked()
  repeatable_steps()
  ring()
  tangled_screens()
  hub()
}
