import random
import testwalks { Criterion, Options }
import ./helpers { flow, flow_of, spelled, words_of }
import ./model

test "a prime loop is ranked without its closing node, but an edge or a pair is ranked whole" {
  graph = flow("dc ed ee de", "d", "c")
  expect spelled(graph.prime_paths()) == "ded ee ede edc"
  expect spelled(graph.edge_pairs()) == "ded dee edc ede eed eee"
  expect spelled(graph.plan(Options { cover: [:edges] }).requirements) == "dc de ed ee"
}

test "nodes with no edges come last, in the order of the starts" {
  expect spelled(flow("sf", "zsy", "yzf").prime_paths()) == "sf z y"
  expect spelled(flow("sf", "zsy", "yz").prime_paths()) == "sf z y"
}

test "the lists and the requirements are in the model's order" (seed: u64, cover: List<Criterion>) {
  var rng = random.new(seed), world = model.random_world(edit rng, 6)
  world.add_lone_nodes(edit rng)
  graph = flow_of(world)
  expect words_of(graph.edge_pairs()) == world.ordered_edge_pairs()
  expect words_of(graph.prime_paths()) == world.ordered_prime_paths()

  var expected = List<Text>()
  for criterion in cover {
    listed = match criterion {
      :edges => world.ordered_edges()
      :edge_pairs => world.ordered_edge_pairs()
      :prime_paths => world.ordered_prime_paths()
    }

    for path in listed { expected.push_unique(path) }
  }

  expect words_of(graph.plan(Options { cover }).requirements) == expected
}
