// A large map with no loops gets its fewest walks and steps in seconds.

import random
import testwalks { Criterion, FlowGraph, Options }
import ./checks { check_count, plan_within, step_count }
import ./maps

fn five_thousand_pages() {
  graph = FlowGraph.new(maps.loop_free(5_000, 9, 100), ["0"], ["4999"])
  plan = plan_within(30s, graph, Options { cover: [:edge_pairs] })
  check_count("requirements", plan.requirements.size, 450_845)
  check_count("uncoverable", plan.uncoverable.size, 0)
  check_count("walks", plan.walks.size, 4_963)
  check_count("steps", step_count(plan), 581_826)
}

// The walks take 53 steps on average. If one were much longer than the rest, this limit would call
// for a packed plan, with more of them.
fn even_walks() {
  graph = FlowGraph.new(maps.loop_free(1_000, 4, 50), ["0"], ["999"])
  plan = graph.plan(Options { cover: [:edge_pairs], time_limit: 61 })
  check_count("walks", plan.walks.size, 637)
}

// Each map has about 150,000 requirements, and may be long or wide. Some have a few pages that link
// to themselves, and some have impossible sequences.
fn random_map(edit rng: random.Rng) {
  links = [3, 6, 12][rng.below(3)]
  criterion = [Criterion.edges, :edge_pairs][rng.below(2)]
  pages = 150_000 / if criterion is :edges { links } else { links * links }
  var edges = maps.loop_free(pages, links - 1, [30, 100, 1_000][rng.below(3)])
  if rng.below(3) == 0 {
    for page in 0..pages by 20 { edges.push(("{page}", "{page}")) }
  }

  graph = FlowGraph.new(edges, ["0"], ["{pages - 1}"])
  var options = Options { cover: [criterion] }
  if rng.below(3) == 0 {
    options.impossible = graph.edge_pairs().chunks(200).map(some_pairs => some_pairs[0])
  }

  _ = plan_within(10s, graph, options)
}

fn main() {
  five_thousand_pages()
  even_walks()
  for seed in 0..8 {
    Console.print("seed {seed}")
    var rng = random.new(u64(seed))
    random_map(edit rng)
  }
}
