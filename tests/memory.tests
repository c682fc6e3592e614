// How much memory a call takes. A test fails if its work goes over the cap that it's given.

import random
import tasks
import testwalks { Criterion, FlowGraph, Options, Steps, TooManyPaths }
import ../test/maps

fn megabytes(count: Int) -> tasks.Limits { tasks.Limits { memory: count << 20 } }

fn hub(pages: Size) -> FlowGraph { FlowGraph.new(maps.hub(pages), ["home"], ["home"]) }

test "a plan meets its search limit before it lists a hub's edge pairs" {
  site = hub(2_000)
  options = Options { search_limit: 1_000 }
  expect tasks.isolated(megabytes(8), () => site.plan(options)) fails TooManyPaths { .. }
}

test "a search that meets its limit hasn't filled the memory with long paths" {
  site = FlowGraph.new(maps.screens(1_000, 9), ["0"], ["999"])
  expect tasks.isolated(megabytes(8), () => site.prime_paths(100_000)) fails TooManyPaths { .. }
}

// Each page links to an earlier one and back, so there's a loop-free path between any two pages.
// The map may be a few hubs, a long corridor or a bush, with or without a tangle of other links.
fn random_site(edit rng: random.Rng, pages: Size) -> FlowGraph {
  choices = [1, 3, pages][rng.below(3)]
  has_hubs = rng.below(2) == 0
  other_links = [0, 2, 8][rng.below(3)]
  var edges = List<(Text, Text)>()
  for page in 1..pages {
    choice = rng.below(min(page, choices))
    parent = if has_hubs { choice } else { page - 1 - choice }
    edges.extend([("{parent}", "{page}"), ("{page}", "{parent}")])
    for _ in 0..other_links { edges.push(("{page}", "{rng.below(pages)}")) }
  }

  FlowGraph.new(edges, ["0"], ["0"])
}

test "going past the search limit takes little memory, whatever the map and criteria" (seed: u64) {
  var rng = random.new(seed)
  site = random_site(edit rng, 400 + rng.below(200))
  var cover: List<Criterion> = [:prime_paths]
  for criterion in [Criterion.edges, :edge_pairs] {
    if rng.below(2) == 0 { cover.insert(rng.below(cover.size + 1), criterion) }
  }

  search_limit = rng.below(50_000)
  options = Options { cover, search_limit }
  expect tasks.isolated(megabytes(2), () => site.plan(options)) fails TooManyPaths { .. }
  expect tasks.isolated(megabytes(2), () => site.prime_paths(search_limit)) fails TooManyPaths {
    ..,
  }
}

test "the edges of a hub are covered in little memory" {
  site = hub(2_000)
  plan = tasks.isolated(megabytes(16), () => site.plan(Options { cover: [:edges] }))
  expect plan.walks.map(walk => walk.steps.size) == [4_001]
}

data Job { edges: List<(Text, Text)>, options: Options }

// Each page is reached from one of a few lists, and leads to one of their carts. That gives a list
// many links out and a cart many in, but few edge pairs. Where a list is its own cart, those would
// be many, so only edges are asked for. The impossible sequences each go from a page to another.
fn random_shop(edit rng: random.Rng, pages: Size) -> Job {
  list_count = 1 + rng.below(3)
  has_carts = rng.below(2) == 0
  var edges = List<(Text, Text)>(), ways_in = List<Steps>(), ways_out = List<Steps>()
  for page in 0..pages {
    from = page % list_count
    to = rng.below(list_count)
    ways_in.push(["list {from}", "{page}"])
    ways_out.push(
      if has_carts { ["{page}", "cart {to}", "list {to}"] } else { ["{page}", "list {to}"] }
    )
    for way in [ways_in[page], ways_out[page]] {
      for at in 1..way.size { edges.push((way[at - 1], way[at])) }
    }
  }

  var impossible = List<Steps>()
  for _ in 0..[0, 1, pages][rng.below(3)] {
    way_out = ways_out[rng.below(pages)]
    ways_on = ways_in.filter(way => way[0] == way_out[way_out.size - 1])
    impossible.push(way_out + [ways_on[rng.below(ways_on.size)][1]])
  }

  cover: List<Criterion> = if has_carts { [:edges, :edge_pairs] } else { [:edges] }
  Job { edges, options: Options { cover, impossible } }
}

// Allows 500 bytes for each edge, and each step of an impossible sequence, a requirement or a walk.
// A time limit doubles that, since its searches keep more for each state.
fn check_memory(job: Job, start: Text, finish: Text) {
  graph = FlowGraph.new(job.edges, [start], [finish])
  plan = graph.plan(job.options)
  paths = job.options.impossible + plan.requirements + plan.walks.map(walk => walk.steps)
  bytes = if job.options.time_limit is none { 500 } else { 1_000 }
  memory = bytes * (job.edges.size + paths.sum(path => path.size))
  expect tasks.isolated(tasks.Limits { memory }, () => graph.plan(job.options)) == plan
}

test "a plan's memory follows the size of its input and its answer, whatever the hubs" (seed: u64) {
  var rng = random.new(seed)
  check_memory(random_shop(edit rng, 600 + rng.below(200)), "list 0", "list 0")
}

test "a limited plan's memory follows its input and its answer, whatever the hubs" (seed: u64) {
  var rng = random.new(seed), job = random_shop(edit rng, 600 + rng.below(200))
  job.options.time_limit = 3 + rng.below(100)
  check_memory(job, "list 0", "list 0")
}

test "a limited plan for a hub takes little memory, however large its times and limit" {
  site = hub(2_000)
  time = each(1, 1_000_000)
  times = List.filled_by(2_000, page => ("{page}", time))
  options = Options { cover: [:edges], times, time_limit: 1_000 * (time + 1) + 1 }
  plan = tasks.isolated(megabytes(16), () => site.plan(options))
  expect plan.walks.map(walk => walk.steps.size) == [2_001, 2_001]
}

// Two lists have as many pages each, which lead to the finish. The only way on from the first
// list's pages is a long corridor, which goes to either list. So the fewest walks go down it once
// for each page. There may be time to do that once or not at all, or it may already have been run.
fn random_corridor(edit rng: random.Rng, pages: Size) -> Job {
  var edges: List<(Text, Text)> = [
    ("start", "a"),
    ("start", "b"),
    ("a end", "finish"),
    ("b end", "finish"),
  ]
  for list in ["a", "b"] { edges.append(maps.fan(list, "{list} end", pages, "{list} ")) }

  to: Text = if rng.below(2) == 0 { "a" } else { "b" }
  corridor: Steps = ["a end"] + List.filled_by(pages, step => "{step}") + [to]
  for at in 1..corridor.size { edges.push((corridor[at - 1], corridor[at])) }
  var options = Options { cover: [:edges], time_limit: 5 + rng.below(pages) }
  if rng.below(2) == 0 { options.already_run = [["start", "a", "a 0"] + corridor] }
  if rng.below(3) == 0 {
    // The corridor fits only if it begins with the one quick page.
    options.times = List.filled_by(pages - 1, page => ("a {page + 1}", 1_000))
    options.time_limit = 1_010
  }

  // With this in the middle of an impossible sequence, some walks could turn out to be spare.
  if rng.below(2) == 0 { options.impossible = [["start", "a", "a 1", "a end", "0"]] }
  Job { edges, options }
}

test "a limited plan's memory follows its own answer, and not the one without a limit" (seed: u64) {
  var rng = random.new(seed)
  check_memory(random_corridor(edit rng, 600 + rng.below(200)), "start", "finish")
}
