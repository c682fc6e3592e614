// A time limit doesn't turn a plan of seconds into one of minutes.

import testwalks { FlowGraph, Options }
import ./checks { check_at_most, check_count, plan_within }
import ./maps { Edges }

// Each limit is 5% over what the plan took when it was slow.
data Expected { requirements: Int, most_walks: Int, most_time: Int }

fn check_site(edges: Edges, options: Options, expected: Expected) {
  graph = FlowGraph.new(edges, ["0"], ["4999"])

  // Each takes about 8 s, and 30 s is the most that's wanted. This leaves room for a slower
  // machine.
  plan = plan_within(45s, graph, Options { ..options, cover: [:edge_pairs] })
  check_count("requirements", plan.requirements.size, expected.requirements)
  check_count("uncoverable", plan.uncoverable.size, 0)
  check_at_most("walks", plan.walks.size, expected.most_walks)
  check_at_most("time in all", plan.walks.sum(walk => walk.time), expected.most_time)
}

fn a_few_slow_pages() {
  check_site(
    maps.site(5_000),
    Options { times: maps.a_few_slow(5_000), time_limit: 3_600 },
    Expected { requirements: 499_187, most_walks: 15_970, most_time: 50_860_451 },
  )
}

fn paged_archive() {
  check_site(
    maps.site(5_000) + maps.archive(500),
    Options { time_limit: 2_000 },
    Expected { requirements: 505_697, most_walks: 1_141, most_time: 2_193_137 },
  )
}

fn main() {
  a_few_slow_pages()
  paged_archive()
}
