// Builds the fewest walks. It follows each one's outline, and wherever that tours a region, keeps
// going to the nearest goal there that's still uncovered.
//
// The tourist knows nothing of times. It hands over a walk one *leg* at a time, so that
// building.stet can watch the time limit, and turn to packing if the walks don't fit.

part of building

type Tourist {
  maze: read Maze,
  regions: read Components,
  checklist: Checklist,  // The goals that no walk has passed, and that no outline will.
  compass: Compass,
  search: Search,

  // The current walk's outline, and how many of its stops have been made.
  stops: List<Stop> = [],
  stops_made: Size = 0,
  touring_at: Int? = none,  // The walk's latest state, while it's touring a region.
}

// `all_stops` has the stops of every walk. No tour needs to visit what a walk will pass anyway.
fn Tourist.new(
  maze: Maze,
  regions: Components,
  take checklist: Checklist,
  all_stops: [Stop],
) -> Tourist {
  for stop in all_stops { checklist.visit(stop.state) }
  compass = Compass.new(inside(maze.moves, regions), maze.first_junction)
  Tourist { maze, regions, checklist, compass, search: Search.new(maze.moves.node_count) }
}

// The walk before has to have given its last leg.
fn Tourist.begin_walk(edit self, take stops: List<Stop>) {
  @stops = stops
  @stops_made = 0
}

// Returns the walk's next few states, or none once it has ended.
fn Tourist.next_leg(edit self) -> List<Int>? {
  if @touring_at is some(from) {
    has_goals_here = @checklist.left_in[@regions.labels[from]] > 0
    return if has_goals_here { @go_to_nearest_goal(from) } else { @leave_region(from) }
  }

  if @stops_made == @stops.size { none } else { @follow_outline() }
}

// Goes through the walk's remaining legs, and keeps none of them.
fn Tourist.skip_rest_of_walk(edit self) {
  while @next_leg() is not none {}
}

// Makes the next stops, as far as the first that tours its region.
fn Tourist.follow_outline(edit self) -> List<Int> {
  ahead = @stops[@stops_made..]
  var count = ahead.size
  if ahead.find_where(stop => stop.tours_region) is some(at) {
    count = at + 1
    @touring_at = Int(ahead[at].state)
  }

  @stops_made += count
  ahead[..count].map(stop => Int(stop.state))
}

fn Tourist.go_to_nearest_goal(edit self, from: Int) -> List<Int> {
  var route = @compass.route(from, state => @checklist.is_wanted(state))
  for state in route { @checklist.visit(state) }
  @touring_at = route[route.size - 1]
  _ = route.remove(0)  // The walk is there already.
  route
}

// Returns the states to go through on the way to the next stop, or to the maze's end, by the route
// with the fewest steps.
fn Tourist.leave_region(edit self, from: Int) -> List<Int> {
  @touring_at = none
  exit = @stops.get(@stops_made)?.state else u32(@maze.end)

  // allow(slow-guard): the list that it checks has one start.
  @search.start([Step { to: from, cost: 0 }])
  while @search.next() is some((at, _)) {
    if @maze.moves.successors(at).has(exit) {
      route = @search.paths.path(at) else panic("the search has just come this way")
      return route.nodes[1..].map(state => Int(state))
    }

    for to in @compass.moves.successors(at) {
      _ = @search.relax(Step { to, cost: @maze.steps_at(to) })
    }
  }

  panic("a region's states all lead to each other")
}
