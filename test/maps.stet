// The large maps that the tests, the scripts and the benchmarks share.
//
// Counts of walks and steps have been pinned on these. A count depends on the order in which the
// edges first mention the nodes, as well as on the links, so change neither.

import random
import testwalks { FlowGraph, Steps }

pub type Edges = List<(Text, Text)>

// Numbers that are the same in any language, so that a map can be described in a bug report.
type Dice { last: Int = 1 }

fn Dice.below(edit self, bound: Int) -> Int {
  @last = @last * 48_271 % 2_147_483_647
  @last % bound
}

// The pages are numbered from 0. Each links to the next, the last to the first, and each to some
// others that `pick` chooses.
fn ring_with_links(pages: Int, links: Int, pick: fn() -> Int) -> Edges {
  var edges = Edges()
  for page in 0..pages {
    edges.push(("{page}", "{(page + 1) % pages}"))
    for _ in 0..links { edges.push(("{page}", "{pick()}")) }
  }

  edges
}

pub fn ring(pages: Int) -> Edges { ring_with_links(pages, 0, () => 0) }

// Each page links to the next, and to nine by the dice.
pub fn site(pages: Int) -> Edges {
  var dice = Dice {}
  ring_with_links(pages, 9, () => dice.below(pages))
}

// Like a site, but its links come from Stet's generator, so it's another map even at the same size.
pub fn screens(count: Int, random_links: Int) -> Edges {
  var rng = random.new(1)
  ring_with_links(count, random_links, () => rng.below(count))
}

// Every screen links to every screen, itself included.
pub fn fully_linked(count: Int) -> Edges {
  var edges = Edges()
  for from in 0..count {
    for to in 0..count { edges.push(("{from}", "{to}")) }
  }

  edges
}

// One node links to some pages, which all link to another. Each page's name is the prefix and its
// number.
pub fn fan(from: Text, to: Text, pages: Int, prefix: Str) -> Edges {
  var edges = Edges()
  for page in 0..pages {
    edges.extend([(from, "{prefix}{page}"), ("{prefix}{page}", to)])
  }

  edges
}

// "home" links to each of the pages, which all link back.
pub fn hub(pages: Int, prefix: Str = "") -> Edges { fan("home", "home", pages, prefix) }

// A row of two-way choices, from "join 0" to "join {count}".
pub fn choices(count: Int) -> Edges {
  var edges = Edges()
  for n in 0..count {
    for side in ["left {n}", "right {n}"] {
      edges.extend([("join {n}", side), (side, "join {n + 1}")])
    }
  }

  edges
}

// A chain from "0" to "{count}", in which each step but the last can be repeated.
pub fn repeatable_steps(count: Int) -> Edges {
  var edges = Edges()
  for n in 0..count { edges.extend([("{n}", "{n}"), ("{n}", "{n + 1}")]) }
  edges
}

// Each of a site's pages also links to page 0, and to a page of files that all lead to "done".
pub fn site_with_downloads(pages: Int, files: Int) -> Edges {
  var edges = site(pages)
  for page in 0..pages { edges.extend([("{page}", "0"), ("{page}", "downloads")]) }
  edges.push(("downloads", "0"))
  edges + fan("downloads", "done", files, "file ")
}

// Each page but the last links to the next, and to some at random of the `reach` that follow it.
pub fn loop_free(pages: Int, links: Int, reach: Int) -> Edges {
  var edges = Edges(), dice = Dice {}
  for page in 0..pages - 1 {
    edges.push(("{page}", "{page + 1}"))
    for _ in 0..links {
      edges.push(("{page}", "{min(pages - 1, page + 1 + dice.below(reach))}"))
    }
  }

  edges
}

// A list links to its pages, which all lead to "done". One long way goes from there to the list.
pub fn list_with_way_back(pages: Int, way_back: Int) -> Edges {
  var edges = fan("list", "done", pages, "page ")
  edges.push(("done", "0"))
  for step in 1..way_back { edges.push(("{step - 1}", "{step}")) }
  edges.push(("{way_back - 1}", "list"))
  edges
}

// Page 0 leads to an archive, whose pages each link to the next and back to page 0.
pub fn archive(pages: Int) -> Edges {
  var edges: Edges = [("0", "archive 0")]
  for page in 1..pages { edges.push(("archive {page - 1}", "archive {page}")) }
  for page in 0..pages { edges.push(("archive {page}", "0")) }
  edges
}

// One page in ten takes ten minutes, and the rest take seconds.
pub fn a_few_slow(pages: Int) -> List<(Text, Int)> {
  List.filled_by(pages, page => ("{page}", if page % 10 == 0 { 600 } else { 1 + page % 7 }))
}

// Some sequences to mark impossible: the last of each 25 edge pairs.
pub fn every_25th_pair(graph: FlowGraph) -> List<Steps> {
  graph.edge_pairs().chunks(25).map(pairs => pairs[pairs.size - 1])
}
