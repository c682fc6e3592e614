// Builds walks that cover a list of goals, within a time limit.

part of tour

// Every goal has to be in some allowed walk that's within the limit, and none may be part of
// another.
pub fn walks_within(course: Course, goals: [NodePath], limit: Int) -> List<NodePath> {
  proved require goals.all_distinct(goal => goal)

  tracker = Tracker.new(course, goals)
  maze = tracker.maze(course)
  timing = tracker.timing(course)
  regions = maze.moves.strongly_connected_components()
  var checklist = Checklist.new(tracker, maze, regions, goals.size), found = List<NodePath>()
  for seed in seeds(checklist, timing, limit) {
    if not checklist.is_wanted(seed) { continue }
    states = route_to(timing.from_begin, seed) + route_to(timing.to_end, seed).reversed()[1..]
    for state in states { checklist.visit(state) }
    found.push(nodes_of(states, tracker))
  }

  found
}

// Returns the states that complete a goal and fit the limit, from the slowest to the quickest. The
// slow ones leave the least room, so they're the hardest to add to another's walk.
fn seeds(checklist: Checklist, timing: Timing, limit: Int) -> List<Int> {
  var found = List<(Int, Int)>()
  for state in 0..timing.times.size {
    if checklist.is_wanted(state) and timing.through(state) is some(time) and time <= limit {
      found.push((time, state))
    }
  }

  found.sort_by_int(seed => -seed.0)
  found.map(seed => seed.1)
}

fn route_to(routes: ShortestPaths, state: Int) -> List<Int> {
  route = routes.path(state) else panic("a walk only goes through usable states")
  route.nodes.map(node => Int(node))
}
