import random

test "each route is as short as a breadth-first search's" (seed: u64) {
  var rng = random.new(seed)
  size = 1 + rng.below(30)
  moves = Graph.of_lists(List.filled_by(size, node => [(node + 1) % size, rng.below(size)]))
  var compass = Compass.new(moves, size), goals = Set.of(List.filled_by(size, _ => rng.below(size)))
  while not goals.is_empty() {
    from = rng.below(size)
    route = compass.route(from, node => goals.has(node))
    plain = if goals.has(from) {
      1
    } else {
      moves.shortest_path(from, node => goals.has(node))?.size
    }

    expect route[0] == from and route.size == plain
    for at in 1..route.size { expect moves.successors(route[at - 1]).has(u32(route[at])) }
    expect goals.swap_remove(route[route.size - 1])
  }
}

test "a route is shortest by its steps, and free nodes don't count" {
  moves = Graph.of_lists([[1, 3], [2], [0], [4], [5], [2]])
  var all_steps = Compass.new(moves, 6), some_free = Compass.new(moves, 3)
  expect all_steps.route(0, node => node == 2) == [0, 1, 2]
  expect some_free.route(0, node => node == 2) == [0, 3, 4, 5, 2]
}
