// A limited plan takes seconds, whatever is left once the goals that are near and quick have gone.

import random
import testwalks { FlowGraph, Options }
import ./checks { check, plan_within }
import ./maps

const pages = 1_500

// From half of the pages to one in twenty take minutes, and the rest take seconds.
fn random_times(edit rng: random.Rng) -> List<(Text, Int)> {
  one_in = [2, 5, 10, 20][rng.below(4)]
  List.filled_by(pages, page => {
    ("{page}", if rng.below(one_in) == 0 { 500 + rng.below(100) } else { 1 + rng.below(7) })
  })
}

// A site has slow pages, an archive or both, and may have a navigation bar.
fn random_site(edit rng: random.Rng) {
  var edges = maps.site(pages), options = Options { cover: [:edge_pairs] }
  has_times = rng.below(4) > 0
  if has_times { options.times = random_times(edit rng) }
  if rng.below(2) == 0 {
    for page in 0..pages { edges.extend([("{page}", "1"), ("{page}", "2")]) }
  }

  if not has_times or rng.below(3) == 0 { edges.append(maps.archive(400 + rng.below(400))) }
  options.time_limit = 3_000 + rng.below(2_000)
  graph = FlowGraph.new(edges, ["0"], ["{pages - 1}"])
  plan = plan_within(20s, graph, options)
  check(plan.walks.size > 1, "the limit made no difference")
}

fn main() {
  for seed in 0..8 {
    Console.print("seed {seed}")
    var rng = random.new(u64(seed))
    random_site(edit rng)
  }
}
