// A call that goes past its search limit says so promptly.

import tasks
import testwalks { FlowGraph, Options, TooManyPaths }
import ./checks { check, cpu }
import ./maps

const search_limit = 1_000_000

fn is_refused(call: fn() fails TooManyPaths | testwalks.BadOptions) -> Bool {
  tasks.isolated(cpu(2s), () => call()) catch TooManyPaths(_) { return true }
  false
}

fn check_refusals(graph: FlowGraph) {
  check(is_refused(() => { _ = graph.plan(Options { search_limit }) }), "it gave a plan")
  check(is_refused(() => { _ = graph.prime_paths(search_limit) }), "it listed the prime paths")
}

fn main() {
  for (pages, files) in [(5_000, 1_000), (200, 10_000)] {
    Console.print("{pages} pages and {files} files")
    check_refusals(FlowGraph.new(maps.site_with_downloads(pages, files), ["0"], ["done"]))
  }
}
