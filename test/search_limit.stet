// A call that goes past its search limit says so promptly.

import random
import tasks
import testwalks { FlowGraph, Options, TooManyPaths }
import ./checks { check, cpu }
import ./maps { Edges }

const search_limit = 1_000_000

fn is_refused(call: fn() fails TooManyPaths | testwalks.BadOptions) -> Bool {
  tasks.isolated(cpu(2s), () => call()) catch TooManyPaths(_) { return true }
  false
}

fn check_refusals(graph: FlowGraph) {
  check(is_refused(() => { _ = graph.plan(Options { search_limit }) }), "it gave a plan")
  check(is_refused(() => { _ = graph.prime_paths(search_limit) }), "it listed the prime paths")
}

// A corridor leads to twelve rooms that all link to each other, and then back to its beginning. The
// rest are links that a search may have to pass over again and again: to pages that it has been
// through, and to pages that it couldn't come back from.
fn random_map(edit rng: random.Rng) -> FlowGraph {
  corridor = List.filled_by([1, 300, 1_200, 20_000][rng.below(4)], n => "page {n}")
  rooms = List.filled_by(12, n => "room {n}")
  pages = corridor + rooms
  var edges: Edges = List.filled_by(pages.size, n => (pages[n], pages[(n + 1) % pages.size]))
  for from in rooms { edges.extend(rooms.map(to => (from, to))) }

  exits = List.filled_by([1, 100, 10_000][rng.below(3)], n => "exit {n}")
  for hub in ["index", "help", rooms[11]] {
    for from in rooms { edges.push((from, hub)) }
    if rng.below(2) == 0 { edges.extend(corridor.map(to => (hub, to))) }
    if rng.below(2) == 0 { edges.extend(exits.map(to => (hub, to))) }
  }

  for to in [pages[0], exits[0]] {
    if rng.below(3) > 0 { edges.extend(pages.map(from => (from, to))) }
  }

  // The order of the edges decides the order of the search.
  if rng.below(4) == 0 { rng.shuffle(edit edges[1..]) }
  FlowGraph.new(edges, [pages[0]], [pages[0]])
}

fn main() {
  for (pages, files) in [(5_000, 1_000), (200, 10_000)] {
    Console.print("{pages} pages and {files} files")
    check_refusals(FlowGraph.new(maps.site_with_downloads(pages, files), ["0"], ["done"]))
  }

  for seed in 0..60 {
    Console.print("seed {seed}")
    var rng = random.new(u64(seed))
    check_refusals(random_map(edit rng))
  }
}
