// The large maps that the scripts and the benchmarks share.

pub type Edges = List<(Text, Text)>

// Numbers that are the same in any language, so that a map can be described in a bug report.
type Dice { last: Int = 1 }

fn Dice.below(edit self, bound: Int) -> Int {
  @last = @last * 48_271 % 2_147_483_647
  @last % bound
}

// The pages are numbered from 0. Each links to the next, and to nine at random.
pub fn site(pages: Int) -> Edges {
  var edges = Edges(), dice = Dice {}
  for page in 0..pages {
    edges.push(("{page}", "{(page + 1) % pages}"))
    for _ in 0..9 { edges.push(("{page}", "{dice.below(pages)}")) }
  }

  edges
}

// Each of a site's pages also links to page 0, and to a page of files that all lead to "done".
pub fn site_with_downloads(pages: Int, files: Int) -> Edges {
  var edges = site(pages)
  for page in 0..pages { edges.extend([("{page}", "0"), ("{page}", "downloads")]) }
  edges.push(("downloads", "0"))
  for file in 0..files {
    edges.extend([("downloads", "file {file}"), ("file {file}", "done")])
  }

  edges
}

// Each page but the last links to the next, and to some at random of the `reach` that follow it.
pub fn loop_free(pages: Int, links: Int, reach: Int) -> Edges {
  var edges = Edges(), dice = Dice {}
  for page in 0..pages - 1 {
    edges.push(("{page}", "{page + 1}"))
    for _ in 0..links {
      edges.push(("{page}", "{min(pages - 1, page + 1 + dice.below(reach))}"))
    }
  }

  edges
}

// A list links to its pages, which all lead to "done". One long way goes from there to the list.
pub fn list_with_way_back(pages: Int, way_back: Int) -> Edges {
  var edges = Edges()
  for page in 0..pages {
    edges.extend([("list", "page {page}"), ("page {page}", "done")])
  }

  edges.push(("done", "0"))
  for step in 1..way_back { edges.push(("{step - 1}", "{step}")) }
  edges.push(("{way_back - 1}", "list"))
  edges
}

// Page 0 leads to an archive, whose pages each link to the next and back to page 0.
pub fn archive(pages: Int) -> Edges {
  var edges: Edges = [("0", "archive 0")]
  for page in 1..pages { edges.push(("archive {page - 1}", "archive {page}")) }
  for page in 0..pages { edges.push(("archive {page}", "0")) }
  edges
}

// One page in ten takes ten minutes, and the rest take seconds.
pub fn a_few_slow(pages: Int) -> List<(Text, Int)> {
  List.filled_by(pages, page => ("{page}", if page % 10 == 0 { 600 } else { 1 + page % 7 }))
}
