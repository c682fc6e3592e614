// Builds walks that cover a list of goals, within a time limit.
//
// A walk begins as the quickest one through an uncovered goal, which is its *seed*. It then grows
// at both ends, by the goal that the scout finds nearest of those that leave time to get to a start
// or a finish, until none does.

part of building

// Returns each walk's states.
fn Job.packed(self, timing: Timing) -> List<List<Int>> {
  var checklist = copy @checklist, found = List<List<Int>>()
  var front = Side.new(@maze.moves.reversed(), @regions, @times, timing.from_begin)
  var back = Side.new(@maze.moves, @regions, @times, timing.to_end)
  for (seed, time) in seeds(checklist, timing, @time_limit) {
    if not checklist.is_wanted(seed) { continue }
    checklist.visit(seed)
    front.states = [seed]
    back.states = [seed]
    var time_left = @time_limit - time
    loop {
      // A walk can't come back to a region, so it takes what it can there before it leaves.
      time_left = back.grow(:same_region, time_left, edit checklist)
        else front.grow(:same_region, time_left, edit checklist)
        else back.grow(:anywhere, time_left, edit checklist)
        else front.grow(:anywhere, time_left, edit checklist)
        else break
    }

    states = front.completed().reversed() + back.completed()[1..]
    for state in states { checklist.visit(state) }
    found.push(states)
  }

  found
}

// Returns the states that complete a goal and fit the limit, each with its quickest walk's time.
// The slowest come first, since they're the hardest to add to another's walk.
fn seeds(checklist: Checklist, timing: Timing, time_limit: Int) -> List<(Int, Int)> {
  var found = List<(Int, Int)>()
  for state in 0..timing.times.size {
    if checklist.is_wanted(state) and timing.through(state) is some(time) and time <= time_limit {
      found.push((state, time))
    }
  }

  found.sort_by_int(seed => -seed.1)
  found
}

// One half of the walk that's being built. The half before the seed is built backwards.
type Side {
  states: List<Int> = [],  // From the seed to the latest goal.
  times: List<u32>,
  ways_out: ShortestPaths,  // The quickest route to each state, from this side's end of the maze.
  same_region: Scout,
  anywhere: Scout,
}

type Range = same_region | anywhere

fn Side.new(moves: Graph, regions: Components, times: [u32], ways_out: ShortestPaths) -> Side {
  Side {
    times,
    ways_out,
    same_region: Scout.new(inside(moves, regions), times, state => ways_out.cost(state)),
    anywhere: Scout.new(moves, times, state => ways_out.cost(state)),
  }
}

fn Side.tip(self) -> Int { @states[@states.size - 1] }

fn Side.time_to_end(self) -> Int { @ways_out.cost(@tip()) else panic("the tip is usable") }

// Goes on to a near goal that adds no more than `time_left` to the walk's time, and returns the
// time that's then left. It returns none if there's no such goal.
fn Side.grow(edit self, range: Range, time_left: Int, edit checklist: Checklist) -> Int? {
  from = @tip()
  budget = time_left + @time_to_end()
  edit scout = if range is :same_region { @same_region } else { @anywhere }
  route = try scout.route(from, budget, state => checklist.is_wanted(state))
  @states.extend(route[1..])
  checklist.visit(@tip())
  budget - route[..route.size - 1].sum(state => Int(@times[state])) - @time_to_end()
}

// Returns the states from the seed to this side's end of the maze.
fn Side.completed(self) -> List<Int> {
  way_out = @ways_out.path(@tip()) else panic("the tip is usable")
  @states + way_out.nodes.reversed()[1..].map(state => Int(state))
}
