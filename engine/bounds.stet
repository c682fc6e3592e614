// Raises the scout's bounds, as the goals run out.
//
// Each search raises those of the forks that it looked at in vain. But when the goals that are near
// or quick have gone from a whole site, that would take many searches that each cross all of it. So
// once they've wasted about as much as it costs, a *refresh* works out every bound afresh.

part of scout

// No goal is reached sooner than `to_goal`, and no walk that reaches one that soon ends sooner than
// `to_end`. The second lets a search pass over a hub's pages that are all near, but too slow.
data Nearest { to_goal: Int, to_end: Int }

Nearest is Ordered

// The bound for a fork that has a goal from which a walk can end in this time, unless that's never.
fn Nearest.here(to_end: Int) -> Nearest {
  Nearest { to_goal: if to_end == no_route { no_route } else { 0 }, to_end }
}

fn Nearest.later_by(self, time: u32) -> Nearest {
  Nearest { to_goal: @to_goal + time, to_end: @to_end + time }
}

// The forks on the route keep their bounds. If theirs rose alone, every other way to the same place
// would look better, and the next search would try them all.
fn Scout.learn_from_route(edit self, explored: [u32], last: u32) {
  var on_route = @signposts[last].previous
  for _, fork in reverse explored {
    if fork == on_route { on_route = @signposts[fork].previous } else { @learn_from_moves(fork) }
  }
}

// There was no time for any goal, from any of these forks.
fn Scout.learn_from_failure(edit self, explored: [u32], budget: Int) {
  for _, fork in reverse explored {
    edit signpost = @signposts[fork]
    signpost.via_goal = max(signpost.via_goal, budget + 1 - signpost.arrival)
    @learn_from_moves(fork)
  }
}

// A fork's bounds are at least what the best of its moves leads to.
fn Scout.learn_from_moves(edit self, fork: Int) {
  var via_goal = @soonest_end(fork), nearest = Nearest.here(via_goal)
  for move in @moves.from(fork) {
    nearest = min(nearest, @signposts[move.fork].nearest.later_by(move.time))
    via_goal = min(via_goal, @signposts[move.fork].via_goal + move.time)
  }

  edit signpost = @signposts[fork]
  signpost.nearest = max(signpost.nearest, nearest)
  signpost.via_goal = max(signpost.via_goal, via_goal)
}

// How soon a walk can end, if it takes one of the fork's own goals.
fn Scout.soonest_end(self, fork: Int) -> Int {
  var soonest = no_route
  for move in @moves.from(fork) {
    if move.may_be_goal { soonest = min(soonest, @to_end[move.state]) }
  }

  soonest
}

// A refresh takes about as long as looking at this many forks.
fn Scout.refresh_cost(self) -> Int { 3 * @signposts.size }

fn Scout.refresh_bounds(edit self, is_goal: fn(Int) -> Bool) {
  for edit move in @moves.all { move.may_be_goal = move.may_be_goal and is_goal(move.state) }
  soonest = List.filled_by(@signposts.size, fork => @soonest_end(fork))
  nearest = @spread(soonest.map(Nearest.here))

  // Here a goal only counts as reached once the walk has ended.
  via_goal = @spread(soonest.map(to_end => Nearest { to_goal: to_end, to_end }))
  for fork, edit signpost in @signposts {
    signpost = Signpost { nearest: nearest[fork], via_goal: via_goal[fork].to_goal }
  }

  @waste = 0
}

// Lowers each fork's bound to the best that its moves lead to, by Dijkstra's algorithm.
fn Scout.spread(self, take bounds: List<Nearest>) -> List<Nearest> {
  var pending = Heap<(Nearest, Int)>()
  for fork, bound in bounds {
    if bound.to_goal < no_route { pending.push((bound, fork), is_nearer) }
  }

  while pending.pop(is_nearer) is some((bound, fork)) {
    if bound > bounds[fork] { continue }
    numbers = @ways_in.out_edges(fork)
    for at, from in @ways_in.successors(fork) {
      onward = bound.later_by(@moves.all[numbers[at]].time)
      if onward >= bounds[from] { continue }
      bounds[from] = onward
      pending.push((onward, Int(from)), is_nearer)
    }
  }

  bounds
}

fn is_nearer(a: (Nearest, Int), b: (Nearest, Int)) -> Bool { a.0 < b.0 }
