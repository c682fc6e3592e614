// Finds the nearest goal again and again, while the goals run out.
//
// A breadth-first search would cross most of the graph each time once few goals are left. So this
// keeps a lower bound on each node's distance from a goal. It goes downhill on those bounds, and
// where it can't, raises one and steps back. Goals only go away, so the bounds stay true from one
// search to the next, and all the searches together take about the graph's size times its diameter.

import graph { Graph }

// Leaving a node takes one step, except from `first_free` on, where it takes none.
pub type Compass { pub readonly moves: Graph, first_free: Size, bounds: List<u32> }

// Every loop has to take at least one step.
pub fn Compass.new(take moves: Graph, first_free: Size) -> Compass {
  bounds = List.filled(moves.node_count, u32(0))
  Compass { moves, first_free, bounds }
}

// Returns a shortest route to a goal, with both of its ends. Some goal has to be reachable, and a
// node that has once failed `is_goal` mustn't pass it later.
pub fn Compass.route(edit self, from: Int, is_goal: fn(Int) -> Bool) -> List<Int> {
  var route: List<Int> = [from]
  loop {
    at = route[route.size - 1]
    if is_goal(at) { return route }
    next = Int(@moves.successors(at).min_by(node => @bounds[node]) else panic("this is a dead end"))
    bound = @bounds[next] + if at < @first_free { 1 } else { 0 }
    if bound <= @bounds[at] {
      route.push(next)
      continue
    }

    if @bounds[next] >= @moves.node_count { panic("no goal is reachable") }
    @bounds[at] = bound
    if route.size > 1 { _ = route.pop() }
  }
}
