import random

// Returns when a walk from a state can first arrive at each other, by trying each move many times.
fn arrivals(moves: Graph, times: [u32], from: Int) -> List<Int?> {
  var found: List<Int?> = List.filled(times.size, none), pending: List<Int> = [from]
  found[from] = 0
  while not pending.is_empty() {
    at = pending.remove(0)
    arrival = (found[at] else panic("it has been reached")) + times[at]
    for to in moves.successors(at) {
      if found[to] is some(earlier) and earlier <= arrival { continue }
      found[to] = arrival
      pending.push(to)
    }
  }

  found
}

// Walks end at state 0. A few of the states have enough moves to be split.
test "each route is to the nearest goal that there's time for, as a plain search finds" (
  seed: u64,
) {
  var rng = random.new(seed)
  size = 1 + rng.below(50)
  most = [1, 4, 1_000_000][rng.below(3)]
  times = List.filled_by(size, _ => u32(rng.below(most + 1)))
  moves = Graph.of_lists(List.filled_by(size, _ => {
    List.filled_by(if rng.below(20) == 0 { 70 } else { rng.below(4) }, _ => rng.below(size))
  }))

  plain = List.filled_by(size, from => arrivals(moves, times, from))
  var scout = Scout.new(moves, times, state => plain[state][0])
  var goals = Set.of(List.filled_by(size, _ => rng.below(size)))
  for _ in 0..3 * size {
    from = rng.below(size)
    budget = rng.below(6 * most)
    in_time = goals.filter(goal => {
      plain[from][goal] is some(there) and plain[goal][0] is some(rest) and there + rest <= budget
    })

    route = scout.route(from, budget, state => goals.has(state)) else {
      expect in_time.is_empty()
      continue
    }

    goal = route[route.size - 1]
    expect route[0] == from and in_time.has(goal)
    for at in 1..route.size { expect moves.successors(route[at - 1]).has(u32(route[at])) }
    expect route[..route.size - 1].sum(state => Int(times[state]))
      == in_time.filter_map(each => plain[from][each]).min()
    expect goals.swap_remove(goal)
  }
}
