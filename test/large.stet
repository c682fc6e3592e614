// Plans two large graphs whose answers can be worked out by hand.

import testwalks { FlowGraph, Options }

data WrongCount { expected: Int, found: Int }

fn check(expected: Int, found: Int) {
  if found != expected { fail WrongCount { expected, found } }
}

// Each way through a row of two-way choices is a prime path, and needs a walk of its own. One
// impossible sequence rules out a quarter of them.
fn row_of_choices() {
  var edges = List<(Text, Text)>()
  for n in 0..15 {
    for side in ["left {n}", "right {n}"] { edges.extend([("{n}", side), (side, "{n + 1}")]) }
  }

  options = Options { cover: [:prime_paths], impossible: [["left 3", "4", "left 4"]] }
  plan = FlowGraph.new(edges, ["0"], ["15"]).plan(options)
  check(24_576, plan.walks.size)
  check(8_192, plan.uncoverable.size)
}

// If every screen links to every screen, itself included, then one walk covers all the edge pairs.
fn fully_linked() {
  var edges = List<(Text, Text)>()
  for from in 0..40 {
    for to in 0..40 { edges.push(("{from}", "{to}")) }
  }

  plan = FlowGraph.new(edges, ["0"], ["39"]).plan(Options { cover: [:edge_pairs] })
  check(1, plan.walks.size)
  check(64_000, plan.walks[0].covers.size)

  // A step completes at most one pair, so this allows 5% more steps than any walk would need.
  if plan.walks[0].steps.size > 67_200 { fail TooLong { steps: plan.walks[0].steps.size } }
}

data TooLong { steps: Int }

fn main() {
  row_of_choices()
  fully_linked()
}
