import random

// Returns when a walk from a state can first arrive at each other, by trying each move many times.
fn arrivals(moves: Graph, times: [u32], from: Int) -> List<Int?> {
  var found: List<Int?> = List.filled(times.size, none), pending: List<Int> = [from]
  found[from] = 0
  while not pending.is_empty() {
    at = pending.remove(0)
    arrival = (found[at] else panic("it has been reached")) + times[at]
    for to in moves.successors(at) {
      if found[to] is some(earlier) and earlier <= arrival { continue }
      found[to] = arrival
      pending.push(to)
    }
  }

  found
}

// Walks end at state 0. A few of the states have enough moves to be split, and some share theirs.
data Trial { moves: Graph, times: List<u32>, most: Int, plain: List<List<Int?>>, goals: Set<Int> }

fn Trial.new(edit rng: random.Rng) -> Trial {
  size = 1 + rng.below(50)
  most = [1, 4, 1_000_000][rng.below(3)]
  times = List.filled_by(size, _ => u32(rng.below(most + 1)))
  var rows = List.filled_by(size, _ => {
    List.filled_by(if rng.below(20) == 0 { 70 } else { rng.below(4) }, _ => rng.below(size))
  })

  for _ in 0..rng.below(size) { rows[rng.below(size)] = rows[rng.below(size)] }
  moves = Graph.of_lists(rows)
  plain = List.filled_by(size, from => arrivals(moves, times, from))
  Trial { moves, times, most, plain, goals: Set.of(List.filled_by(size, _ => rng.below(size))) }
}

fn Trial.scout(self) -> Scout { Scout.new(@moves, @times, state => @plain[state][0]) }

// Returns the least time to any goal that there's time for.
fn Trial.nearest(self, from: Int, budget: Int) -> Int? {
  @goals
    .filter_map(goal => {
      there = try @plain[from][goal]
      if there + (try @plain[goal][0]) <= budget { there } else { none }
    })
    .min()
}

// Checks that a route follows the moves and is in time, takes its goal and returns its time.
fn Trial.take_goal(edit self, route: [Int], from: Int, budget: Int) -> Int {
  goal = route[route.size - 1]
  time = route[..route.size - 1].sum(state => Int(@times[state]))
  for at in 1..route.size { expect @moves.successors(route[at - 1]).has(u32(route[at])) }
  expect route[0] == from and @plain[goal][0] is some(rest) and time + rest <= budget
  expect @goals.swap_remove(goal)
  expect not route.any(state => @goals.has(state))
  time
}

test "each route is to the nearest goal that there's time for, as a plain search finds" (
  seed: u64,
) {
  var rng = random.new(seed), trial = Trial.new(edit rng), scout = trial.scout()
  for _ in 0..3 * trial.times.size {
    from = rng.below(trial.times.size)
    budget = rng.below(6 * trial.most)
    if rng.below(20) == 0 { scout.refresh_bounds(state => trial.goals.has(state)) }
    nearest = trial.nearest(from, budget)
    route = scout.route(from, budget, state => trial.goals.has(state)) else {
      expect nearest is none
      continue
    }

    expect trial.take_goal(route, from, budget) == nearest
  }
}

// These graphs are too small for a scout to lose its patience by itself.
test "an impatient search misses no goal, and leaves the bounds true" (seed: u64) {
  var rng = random.new(seed), trial = Trial.new(edit rng), scout = trial.scout()
  for _ in 0..3 * trial.times.size {
    from = rng.below(trial.times.size)
    if trial.goals.has(from) { continue }
    budget = rng.below(6 * trial.most)
    aim = [Aim.nearest, :near][rng.below(2)]
    nearest = trial.nearest(from, budget)
    match scout.search(from, budget, aim, rng.below(10), state => trial.goals.has(state)) {
      :found(route) => {
        time = trial.take_goal(route, from, budget)
        expect aim is :near or time == nearest
      }
      :no_goal => expect nearest is none
      :gave_up => scout.refresh_bounds(state => trial.goals.has(state))
    }
  }
}

test "the scout's bounds are exact once they've been refreshed" (seed: u64) {
  var rng = random.new(seed), trial = Trial.new(edit rng), scout = trial.scout()
  scout.refresh_bounds(state => trial.goals.has(state))
  for from, time in trial.times {
    if trial.goals.has(from) { continue }
    plain = trial.goals.filter_map(goal => {
      to_goal = try trial.plain[from][goal]
      Nearest { to_goal, to_end: to_goal + (try trial.plain[goal][0]) }
    })

    signpost = scout.signposts[scout.after[from]]
    if plain.is_empty() {
      expect signpost.via_goal == no_route
    } else {
      expect signpost.nearest.later_by(time) == plain.min()
      expect signpost.via_goal + time == plain.map(each => each.to_end).min()
    }
  }
}
