// Times plans for some large graphs. Name the ones to run, or none for all of them.

import testwalks { FlowGraph, Options }
import /test/maps { Edges }

type Shape =
  | choices
  | looped
  | linked
  | app
  | site
  | chain
  | ring
  | hub
  | limited_site
  | limited_hub
  | loop_free
  | slow_pages
  | archive
  | way_back

data Benchmark { graph: FlowGraph, options: Options = Options {} }

// Every graph goes from "start" to "finish". These two edges join those to a map. Whether they come
// before its edges or after decides how the nodes rank, and so which plan is timed.
fn ends(first: Text, last: Text) -> Edges { [("start", first), (last, "finish")] }

fn graph_of(edges: Edges) -> FlowGraph { FlowGraph.new(edges, ["start"], ["finish"]) }

fn screens(count: Int, random_links: Int) -> FlowGraph {
  graph_of(ends("0", "{count - 1}") + maps.screens(count, random_links))
}

fn benchmark(shape: Shape) -> Benchmark {
  match shape {
    :choices => Benchmark { graph: graph_of(ends("join 0", "join 16") + maps.choices(16)) }
    :looped => Benchmark {
      graph: graph_of(ends("join 0", "join 12") + maps.choices(12) + [("join 12", "join 0")]),
    }
    :linked => Benchmark { graph: screens(9, 100) }  // Every screen links to every other.
    :app => {
      graph = screens(24, 2)
      Benchmark { options: Options { impossible: maps.every_25th_pair(graph) }, graph }
    }
    :site => Benchmark { graph: screens(5_000, 9), options: Options { cover: [:edge_pairs] } }
    :chain => Benchmark {
      graph: graph_of(ends("0", "20000") + maps.repeatable_steps(20_000)),
      options: Options { cover: [:edge_pairs] },
    }
    :ring => Benchmark { graph: screens(1_000, 0) }
    :hub => Benchmark {
      graph: graph_of(ends("home", "home") + maps.hub(100_000)),
      options: Options { cover: [:edges] },
    }
    :limited_site => Benchmark {
      graph: screens(5_000, 9),
      options: Options { cover: [:edge_pairs], time_limit: 50 },
    }
    :limited_hub => Benchmark {
      graph: graph_of(ends("home", "home") + maps.hub(300)),
      options: Options { time_limit: 43 },
    }
    :loop_free => Benchmark {
      graph: graph_of(maps.loop_free(5_000, 9, 100) + ends("0", "4999")),
      options: Options { cover: [:edge_pairs] },
    }
    :slow_pages => Benchmark {
      graph: graph_of(maps.site(5_000) + ends("0", "4999")),
      options: Options { cover: [:edge_pairs], times: maps.a_few_slow(5_000), time_limit: 3_600 },
    }
    :archive => Benchmark {
      graph: graph_of(maps.site(5_000) + maps.archive(500) + ends("0", "4999")),
      options: Options { cover: [:edge_pairs], time_limit: 2_000 },
    }
    :way_back => Benchmark {
      graph: graph_of(maps.list_with_way_back(50_000, 1_000) + ends("list", "done")),
      options: Options { cover: [:edges], time_limit: 30 },
    }
  }
}

fn time(shape: Shape) {
  Benchmark { graph, options } = benchmark(shape)
  began = Clock.monotonic()
  plan = graph.plan(options)
  took = Clock.monotonic() - began
  steps = plan.walks.sum(walk => walk.steps.size)
  Console.print(
    "{shape.name}: {plan.requirements.size} requirements, {plan.uncoverable.size} uncoverable, {plan.walks.size} walks, {steps} steps, {took}"
  )
}

fn main() {
  for shape in Shape.all {
    if Env.args().is_empty() or Env.args().any(arg => arg == shape.name) { time(shape) }
  }
}
