// Builds walks that cover a list of goals. It takes their outlines, and wherever one tours a
// region, keeps going to the nearest goal there that's still uncovered.

part packing

import graph { Components, Graph, Search, ShortestPaths, Step }
import ./compass { Compass }
import ./links { NodePath }
import ./outline { Flow }
import ./scout { Scout }
import ./tracker { Course, Maze, Timing, Tracker }

// Every goal has to be in some allowed walk that's within the limit, and none may be part of
// another.
pub fn walks(course: Course, goals: [NodePath], limit: Int?) -> List<NodePath> {
  proved require goals.all_distinct(goal => goal)

  tracker = Tracker.new(course, goals)
  maze = tracker.maze(course)
  regions = maze.moves.strongly_connected_components()
  checklist = Checklist.new(tracker, maze, regions, goals.size)
  times = tracker.state_times(course)
  job = Job { maze, regions, checklist, times, limit: limit else Int.max_value() }
  routes = job.toured() else job.packed(tracker.timing(course))
  routes.map(states => nodes_of(states, tracker))
}

// Nothing in the checklist is covered yet, and `times` has one for each of the maze's states.
type Job { maze: Maze, regions: Components, checklist: Checklist, times: List<u32>, limit: Int }

// Returns the states of each of the fewest walks. Those that are over the limit are left out, and
// it returns none if the rest miss a goal.
fn Job.toured(self) -> List<List<Int>>? {
  flow = Flow.new(@maze, @regions, Set.of(@checklist.homes))
  var checklist = copy @checklist, kept = copy @checklist, found = List<List<Int>>()

  // No tour needs to visit what a walk will pass anyway.
  for stop in flow.stops() { checklist.visit(stop.state) }

  var compass = Compass.new(inside(@maze.moves, @regions), @maze.first_junction)
  var search = Search.new(@maze.moves.node_count)
  for stops in flow.outlines(@maze) {
    var walk = Draft { time_left: @limit }
    for at, stop in stops {
      walk.add([stop.state], @times)
      if not stop.tours_region { continue }
      while checklist.left_in[@regions.labels[stop.state]] > 0 {
        if walk.is_over_limit() and not checklist.may_have_spares { return none }
        route = compass.route(walk.tip(), state => checklist.is_wanted(state))
        for state in route { checklist.visit(state) }
        walk.add(route[1..], @times)
      }

      exit = stops.get(at + 1)?.state else u32(@maze.end)
      walk.add(way_out(@maze, compass.moves, edit search, walk.tip(), exit), @times)
    }

    if not walk.is_over_limit() {
      for state in walk.states { kept.visit(state) }
      found.push(take walk.states)
    } else if not checklist.may_have_spares {
      return none
    }
  }

  if kept.is_covered.has(false) { none } else { found }
}

// A walk that's being built. One that's over the limit may go on for far longer than the whole of a
// limited plan, so it keeps only its latest state.
type Draft { states: List<Int> = [], time_left: Int }

fn Draft.is_over_limit(self) -> Bool { @time_left < 0 }

fn Draft.tip(self) -> Int { @states[@states.size - 1] }

fn Draft.add(edit self, states: [Int], times: [u32]) {
  @states.extend(states)
  @time_left -= states.sum(state => Int(times[state]))
  if @is_over_limit() { @states.remove_range(0, @states.size - 1) }
}

fn nodes_of(states: [Int], tracker: Tracker) -> NodePath {
  states.filter(state => state < tracker.state_count()).map(state => tracker.node_of(state))
}

// The moves that stay in their region.
fn inside(moves: Graph, regions: Components) -> Graph {
  moves.filter_edges((from, edge) => regions.labels[from] == regions.labels[edge.target])
}

// Returns the states to go through between a state and one just outside its region, by the route
// with the fewest steps.
fn way_out(maze: Maze, inner_moves: Graph, edit search: Search, from: Int, exit: u32) -> List<Int> {
  // allow(slow-guard): the list that it checks has one start.
  search.start([Step { to: from, cost: 0 }])
  while search.next() is some((at, _)) {
    if maze.moves.successors(at).has(exit) {
      route = search.paths.path(at) else panic("the search has just come this way")
      return route.nodes[1..].map(state => Int(state))
    }

    for to in inner_moves.successors(at) { _ = search.relax(Step { to, cost: maze.steps_at(to) }) }
  }

  panic("a region's states all lead to each other")
}

// Which goals are still to be covered.
type Checklist {
  goal_at: List<Int?>,  // The goal that each state completes.
  homes: List<Int>,     // For each goal, the region whose tour has to cover it.
  is_covered: List<Bool>,
  left_in: List<Int>,  // For each region, how many uncovered goals have their home there.

  // Whether some goal can be covered away from its home. If not, each of the fewest walks is
  // needed.
  may_have_spares: Bool,
}

// A goal only has several usable states if it's in the middle of an impossible sequence. Then any
// will do as its home, though another might have saved a walk.
fn Checklist.new(tracker: Tracker, maze: Maze, regions: Components, goal_count: Size) -> Checklist {
  var goal_at: List<Int?> = List.filled(maze.moves.node_count, none)
  var first_states: List<Int?> = List.filled(goal_count, none)
  var may_have_spares = false
  for state in 0..tracker.state_count() {
    if not maze.is_usable(state) { continue }
    for goal in tracker.matches(state) {
      goal_at[state] = goal
      first = first_states[goal] else state
      first_states[goal] = first
      if regions.labels[first] != regions.labels[state] { may_have_spares = true }
    }
  }

  homes = first_states.map(state => Int(regions.labels[state else panic("each goal is coverable")]))
  var left_in = List.filled(regions.count, 0)
  for home in homes { left_in[home] += 1 }
  Checklist { goal_at, homes, is_covered: List.filled(goal_count, false), left_in, may_have_spares }
}

fn Checklist.is_wanted(self, state: Int) -> Bool {
  @goal_at[state] is some(goal) and not @is_covered[goal]
}

fn Checklist.visit(edit self, state: Int) {
  if @goal_at[state] is some(goal) and not @is_covered[goal] {
    @is_covered[goal] = true
    @left_in[@homes[goal]] -= 1
  }
}
