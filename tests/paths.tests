import random
import testwalks { Criterion, FlowGraph, Options, TooManyPaths }
import ../test/maps
import ./helpers { flow, flow_of, options_of, spelled, words_of }
import ./model

test "the prime paths of a while loop" {
  expect spelled(flow("sa ab ba af", "s", "f").prime_paths()) == "sab saf aba bab baf"
}

// This is the worked example in Ammann and Offutt's Introduction to Software Testing.
test "the prime paths of the textbook's graph" {
  primes = flow("01 04 12 15 23 31 44 46 56", "0", "6").prime_paths()
  expect words_of(primes).sorted() == ["0123", "0156", "046", "1231", "2312", "23156", "3123", "44"]
}

test "a node with no edges is a prime path" {
  expect spelled(flow("sf", "sa", "fa").prime_paths()) == "sf a"
}

test "the search for prime paths stops at its limit" {
  triangle = flow("ab bc ca", "a", "c")
  expect spelled(triangle.prime_paths(search_limit: 9)) == "abca bcab cabc"
  expect triangle.prime_paths(search_limit: 8) fails TooManyPaths { search_limit: 8 }
}

test "the search is within its limit just when the model's count is" (seed: u64) {
  var rng = random.new(seed)
  world = model.random_world(edit rng, 7)
  tried = world.tried_paths()
  expect flow_of(world).prime_paths(tried) succeeds
  expect flow_of(world).prime_paths(tried - 1) fails TooManyPaths { .. }
}

test "the search limit is exact however long the paths are" {
  size = each(15, 16, 17, 63, 64, 65, 100)
  ring = FlowGraph.new(maps.ring(size), ["0"], ["0"])
  expect ring.prime_paths(size * size).size == size
  expect ring.prime_paths(size * size - 1) fails TooManyPaths { .. }
}

test "a long chain takes a short search" {
  chain = FlowGraph.new(List.filled_by(50_000, n => ("{n}", "{n + 1}")), ["0"], ["50000"])
  expect chain.prime_paths(search_limit: 100_001).map(path => path.size) == [50_001]
}

test "the edge pairs and prime paths match the model's" (seed: u64) {
  var rng = random.new(seed)
  world = model.random_world(edit rng, 7)
  expect words_of(flow_of(world).edge_pairs()).sorted() == world.edge_pairs().sorted()
  expect words_of(flow_of(world).prime_paths()).sorted() == world.prime_paths().sorted()
}

test "a plan's requirements are the model's lists, with each path once" (
  seed: u64,
  cover: List<Criterion>,
) {
  world = model.random_job(seed, 6)
  var expected = Set<Text>()
  if cover.has(:edges) { expected.extend(world.edges) }
  if cover.has(:edge_pairs) { expected.extend(world.edge_pairs()) }
  if cover.has(:prime_paths) { expected.extend(world.prime_paths()) }
  plan = flow_of(world).plan(Options { ..options_of(world), cover })
  expect words_of(plan.requirements).sorted() == expected.keys().sorted()
}

test "a plan only meets the search limit if it needs prime paths" {
  triangle = flow("ab bc ca", "a", "c")
  expect triangle.plan(Options { search_limit: 0 }) fails TooManyPaths { search_limit: 0 }
  expect triangle.plan(Options { cover: [:edge_pairs], search_limit: 0 }).walks.size == 1
}
