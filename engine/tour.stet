// Builds walks that cover a list of goals. It takes their outlines, and wherever one tours a
// region, keeps going to the nearest goal there that's still uncovered.

part packing

import graph { Components, Graph, Search, ShortestPaths, Step }
import ./compass { Compass }
import ./links { NodePath }
import ./outline { Stop }
import ./scout { Scout }
import ./tracker { Course, Maze, Timing, Tracker }

// Every goal has to be coverable, and none may be part of another.
pub fn walks(course: Course, goals: [NodePath]) -> List<NodePath> {
  proved require goals.all_distinct(goal => goal)

  tracker = Tracker.new(course, goals)
  maze = tracker.maze(course)
  regions = maze.moves.strongly_connected_components()
  var checklist = Checklist.new(tracker, maze, regions, goals.size)
  outlines = outline.outlines(maze, regions, Set.of(checklist.homes))

  // No tour needs to visit what a walk will pass anyway.
  for stops in outlines {
    for stop in stops { checklist.visit(stop.state) }
  }

  var compass = Compass.new(inside(maze.moves, regions), maze.first_junction)
  var search = Search.new(maze.moves.node_count)
  outlines.map(stops => {
    var states = List<Int>()
    for at, stop in stops {
      states.push(stop.state)
      if not stop.tours_region { continue }
      while checklist.left_in[regions.labels[stop.state]] > 0 {
        route = compass.route(states[states.size - 1], state => checklist.is_wanted(state))
        for state in route { checklist.visit(state) }
        states.extend(route[1..])
      }

      exit = stops.get(at + 1)?.state else u32(maze.end)
      states.append(way_out(maze, compass.moves, edit search, states[states.size - 1], exit))
    }

    nodes_of(states, tracker)
  })
}

fn nodes_of(states: [Int], tracker: Tracker) -> NodePath {
  states.filter(state => state < tracker.state_count()).map(state => tracker.node_of(state))
}

// The moves that stay in their region.
fn inside(moves: Graph, regions: Components) -> Graph {
  moves.filter_edges((from, edge) => regions.labels[from] == regions.labels[edge.target])
}

// Returns the states to go through between a state and one just outside its region, by the route
// with the fewest steps.
fn way_out(maze: Maze, inner_moves: Graph, edit search: Search, from: Int, exit: u32) -> List<Int> {
  // allow(slow-guard): the list that it checks has one start.
  search.start([Step { to: from, cost: 0 }])
  while search.next() is some((at, _)) {
    if maze.moves.successors(at).has(exit) {
      route = search.paths.path(at) else panic("the search has just come this way")
      return route.nodes[1..].map(state => Int(state))
    }

    for to in inner_moves.successors(at) { _ = search.relax(Step { to, cost: maze.steps_at(to) }) }
  }

  panic("a region's states all lead to each other")
}

// Which goals are still to be covered.
type Checklist {
  goal_at: List<Int?>,  // The goal that each state completes.
  homes: List<Int>,     // For each goal, the region whose tour has to cover it.
  is_covered: List<Bool>,
  left_in: List<Int>,  // For each region, how many uncovered goals have their home there.
}

// A goal only has several usable states if it's in the middle of an impossible sequence. Then any
// will do as its home, though another might have saved a walk.
fn Checklist.new(tracker: Tracker, maze: Maze, regions: Components, goal_count: Size) -> Checklist {
  var goal_at: List<Int?> = List.filled(maze.moves.node_count, none)
  var first_states: List<Int?> = List.filled(goal_count, none)
  for state in 0..tracker.state_count() {
    if not maze.is_usable(state) { continue }
    for goal in tracker.matches(state) {
      goal_at[state] = goal
      if first_states[goal] is none { first_states[goal] = state }
    }
  }

  homes = first_states.map(state => Int(regions.labels[state else panic("each goal is coverable")]))
  var left_in = List.filled(regions.count, 0)
  for home in homes { left_in[home] += 1 }
  Checklist { goal_at, homes, is_covered: List.filled(goal_count, false), left_in }
}

fn Checklist.is_wanted(self, state: Int) -> Bool {
  @goal_at[state] is some(goal) and not @is_covered[goal]
}

fn Checklist.visit(edit self, state: Int) {
  if @goal_at[state] is some(goal) and not @is_covered[goal] {
    @is_covered[goal] = true
    @left_in[@homes[goal]] -= 1
  }
}
