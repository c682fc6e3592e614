// Times plans for some large graphs. Name the ones to run, or none for all of them.

import random
import testwalks { FlowGraph, Options }
import /test/maps { Edges }

// Every graph goes from "start" to "finish".
type Shape =
  | choices
  | looped
  | linked
  | app
  | site
  | chain
  | ring
  | hub
  | limited_site
  | limited_hub
  | loop_free
  | slow_pages
  | archive
  | way_back

fn choices(count: Int) -> Edges {
  var edges: Edges = [("start", "join 0"), ("join {count}", "finish")]
  for n in 0..count {
    for side in ["left {n}", "right {n}"] {
      edges.push(("join {n}", side))
      edges.push((side, "join {n + 1}"))
    }
  }

  edges
}

// Each screen links to the next, and to some at random.
fn screens(count: Int, random_links: Int) -> Edges {
  var edges: Edges = [("start", "0"), ("{count - 1}", "finish")], rng = random.new(1)
  for n in 0..count {
    edges.push(("{n}", "{(n + 1) % count}"))
    for _ in 0..random_links { edges.push(("{n}", "{rng.below(count)}")) }
  }

  edges
}

fn chain(count: Int) -> Edges {
  var edges: Edges = [("start", "0"), ("{count}", "finish")]
  for n in 0..count { edges.extend([("{n}", "{n}"), ("{n}", "{n + 1}")]) }
  edges
}

fn hub(count: Int) -> Edges {
  var edges: Edges = [("start", "home"), ("home", "finish")]
  for n in 0..count { edges.extend([("home", "{n}"), ("{n}", "home")]) }
  edges
}

fn between(first: Text, edges: Edges, last: Text) -> Edges {
  edges + [("start", first), (last, "finish")]
}

fn edges_of(shape: Shape) -> Edges {
  match shape {
    :choices => choices(16)  // Two-way choices in a row.
    :looped => choices(12) + [("join 12", "join 0")]
    :linked => screens(9, 100)  // Every screen links to every other.
    :app => screens(24, 2)
    :site | :limited_site => screens(5_000, 9)
    :chain => chain(20_000)  // Each step can be repeated.
    :ring => screens(1_000, 0)
    :hub => hub(100_000)  // A home page links to each page, and each links back.
    :limited_hub => hub(300)
    :loop_free => between("0", maps.loop_free(5_000, 9, 100), "4999")
    :slow_pages => between("0", maps.site(5_000), "4999")
    :archive => between("0", maps.site(5_000) + maps.archive(500), "4999")
    :way_back => between("list", maps.list_with_way_back(50_000, 1_000), "done")
  }
}

fn time(shape: Shape) {
  graph = FlowGraph.new(edges_of(shape), ["start"], ["finish"])
  var options = Options {}
  if shape is :site | :limited_site | :chain | :loop_free | :slow_pages | :archive {
    options.cover = [:edge_pairs]
  }

  if shape is :hub | :way_back { options.cover = [:edges] }
  if shape is :limited_site { options.time_limit = 50 }
  if shape is :limited_hub { options.time_limit = 43 }
  if shape is :archive { options.time_limit = 2_000 }
  if shape is :way_back { options.time_limit = 30 }
  if shape is :slow_pages {
    options.times = maps.a_few_slow(5_000)
    options.time_limit = 3_600
  }

  if shape is :app {
    options.impossible = graph.edge_pairs().chunks(25).map(pairs => pairs[pairs.size - 1])
  }

  began = Clock.monotonic()
  plan = graph.plan(options)
  took = Clock.monotonic() - began
  steps = plan.walks.sum(walk => walk.steps.size)
  Console.print(
    "{shape.name}: {plan.requirements.size} requirements, {plan.uncoverable.size} uncoverable, {plan.walks.size} walks, {steps} steps, {took}"
  )
}

fn main() {
  for shape in Shape.all {
    if Env.args().is_empty() or Env.args().any(arg => arg == shape.name) { time(shape) }
  }
}
