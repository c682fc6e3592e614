// How much memory a call takes. A test fails if its work goes over the cap that it's given.

import random
import tasks
import testwalks { Criterion, FlowGraph, Options, TooManyPaths }

fn megabytes(count: Int) -> tasks.Limits { tasks.Limits { memory: count << 20 } }

// A home page that links to each of the other pages, which all link back.
fn hub(pages: Size) -> FlowGraph {
  var edges = List<(Text, Text)>()
  for page in 0..pages { edges.extend([("home", "{page}"), ("{page}", "home")]) }
  FlowGraph.new(edges, ["home"], ["home"])
}

test "a plan meets its search limit before it lists a hub's edge pairs" {
  site = hub(2_000)
  options = Options { search_limit: 1_000 }
  expect tasks.isolated(megabytes(8), () => site.plan(options)) fails TooManyPaths { .. }
}

test "a search that meets its limit hasn't filled the memory with long paths" {
  var edges = List<(Text, Text)>(), rng = random.new(1)
  for page in 0..1_000 {
    edges.push(("{page}", "{(page + 1) % 1_000}"))
    for _ in 0..9 { edges.push(("{page}", "{rng.below(1_000)}")) }
  }

  site = FlowGraph.new(edges, ["0"], ["999"])
  expect tasks.isolated(megabytes(8), () => site.prime_paths(100_000)) fails TooManyPaths { .. }
}

// Each page links to an earlier one and back, so there's a loop-free path between any two pages.
// The map may be a few hubs, a long corridor or a bush, with or without a tangle of other links.
fn random_site(edit rng: random.Rng, pages: Size) -> FlowGraph {
  choices = [1, 3, pages][rng.below(3)]
  has_hubs = rng.below(2) == 0
  other_links = [0, 2, 8][rng.below(3)]
  var edges = List<(Text, Text)>()
  for page in 1..pages {
    choice = rng.below(min(page, choices))
    parent = if has_hubs { choice } else { page - 1 - choice }
    edges.extend([("{parent}", "{page}"), ("{page}", "{parent}")])
    for _ in 0..other_links { edges.push(("{page}", "{rng.below(pages)}")) }
  }

  FlowGraph.new(edges, ["0"], ["0"])
}

test "giving up takes little memory, whatever the map, the criteria and the limit" (seed: u64) {
  var rng = random.new(seed)
  site = random_site(edit rng, 400 + rng.below(200))
  var cover: List<Criterion> = [:prime_paths]
  for criterion in [Criterion.edges, :edge_pairs] {
    if rng.below(2) == 0 { cover.insert(rng.below(cover.size + 1), criterion) }
  }

  search_limit = rng.below(50_000)
  options = Options { cover, search_limit }
  expect tasks.isolated(megabytes(2), () => site.plan(options)) fails TooManyPaths { .. }
  expect tasks.isolated(megabytes(2), () => site.prime_paths(search_limit)) fails TooManyPaths {
    ..,
  }
}

test "the edges of a hub are covered in little memory" {
  site = hub(2_000)
  plan = tasks.isolated(megabytes(16), () => site.plan(Options { cover: [:edges] }))
  expect plan.walks.map(walk => walk.steps.size) == [4_001]
}
