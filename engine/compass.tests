import random

test "each route is as short as a breadth-first search's" (seed: u64) {
  var rng = random.new(seed)
  size = 1 + rng.below(30)
  moves = Graph.of_lists(List.filled_by(size, node => [(node + 1) % size, rng.below(size)]))
  var compass = Compass.new(moves), goals = Set.of(List.filled_by(size, _ => rng.below(size)))
  while not goals.is_empty() {
    from = rng.below(size)
    route = compass.route(from, node => goals.has(node))
    plain = if goals.has(from) {
      1
    } else {
      moves.shortest_path(from, node => goals.has(node))?.size
    }

    expect route[0] == from and route.size == plain
    for at in 1..route.size { expect moves.successors(route[at - 1]).has(u32(route[at])) }
    expect goals.swap_remove(route[route.size - 1])
  }
}
