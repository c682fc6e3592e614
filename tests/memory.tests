// How much memory a call takes. A test fails if its work goes over the cap that it's given.

import random
import tasks
import testwalks { FlowGraph, Options, TooManyPaths }

fn megabytes(count: Int) -> tasks.Limits { tasks.Limits { memory: count << 20 } }

// A home page that links to each of the other pages, which all link back.
fn hub(pages: Size) -> FlowGraph {
  var edges = List<(Text, Text)>()
  for page in 0..pages { edges.extend([("home", "{page}"), ("{page}", "home")]) }
  FlowGraph.new(edges, ["home"], ["home"])
}

test "a plan meets its search limit before it lists a hub's edge pairs" {
  site = hub(2_000)
  options = Options { search_limit: 1_000 }
  expect tasks.isolated(megabytes(8), () => site.plan(options)) fails TooManyPaths { .. }
}

test "a search that meets its limit hasn't filled the memory with long paths" {
  var edges = List<(Text, Text)>(), rng = random.new(1)
  for page in 0..1_000 {
    edges.push(("{page}", "{(page + 1) % 1_000}"))
    for _ in 0..9 { edges.push(("{page}", "{rng.below(1_000)}")) }
  }

  site = FlowGraph.new(edges, ["0"], ["999"])
  expect tasks.isolated(megabytes(8), () => site.prime_paths(100_000)) fails TooManyPaths { .. }
}
