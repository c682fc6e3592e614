// Finds the quickest way to each of the maze's states, and from each to the end.

part of tracker

// The routes in `to_end` are given backwards. A route's cost includes the states at both its ends.
pub data Timing { times: List<u32>, from_begin: ShortestPaths, to_end: ShortestPaths }

pub fn Tracker.timing(self, course: Course) -> Timing {
  claim @is_timed(course, result)

  begin = @begin()
  times = @state_times(course)
  var edges = @allowed_moves(course)
  from_begin = quickest_routes(edges, begin, times)
  turn_round(edit edges)
  Timing { times, from_begin, to_end: quickest_routes(edges, begin + 1, times) }
}

// How long each of the maze's states takes. Only the tracker's states are at a node.
pub fn Tracker.state_times(self, course: Course) -> List<u32> {
  List.filled_by(@begin() + 2, state => {
    if state < @state_count() { course.times[@node_of(state)] } else { 0 }
  })
}

// The time of the quickest allowed walk through a state, if there's one.
pub fn Timing.through(self, state: Int) -> Int? {
  claim result == @time_through(state)

  (try @from_begin.cost(state)) + (try @to_end.cost(state)) - @times[state]
}

fn quickest_routes(edges: [(Int, Int)], start: Int, times: [u32]) -> ShortestPaths {
  claim is_within(result, start, 0)
  claim every edge in edges {
    0 <= edge.0 < times.size
      and 0 <= edge.1 < times.size
      and keeps_up(result, edge.0, edge.1, times[edge.1])
  }

  network = Network.from_edges(times.size, edges) else panic("it's the same size as the maze")

  // allow(slow-guard): the list that it checks has one start.
  network.shortest_paths([start], edges.map(edge => times[edge.1]))
}
