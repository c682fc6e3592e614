// Builds walks that cover a list of goals, in one of two ways.
//
// *Touring* (tour.stet) makes the fewest walks, and pays no heed to time. Its walks are the answer
// if there's no time limit, or if those that fit the limit cover every goal. Otherwise *packing*
// (packing.stet) starts afresh, and fills one walk after another up to the limit.

part checklist, tour, packing

import graph { Components, Graph, Search, ShortestPaths, Step }
import ./compass { Compass }
import ./links { NodePath }
import ./outline { Flow, Stop }
import ./scout { Scout }
import ./tracker { Course, Maze, Timing, Tracker }

// Every goal has to be in some allowed walk that's within the time limit, and none may be part of
// another.
pub fn walks(course: Course, goals: [NodePath], time_limit: Int?) -> List<NodePath> {
  proved require goals.all_distinct(goal => goal)

  tracker = Tracker.new(course, goals)
  maze = tracker.maze(course)
  regions = maze.moves.strongly_connected_components()
  checklist = Checklist.new(tracker, maze, regions, goals.size)
  times = tracker.state_times(course)
  job = Job { maze, regions, checklist, times, time_limit: time_limit else Int.max_value() }
  routes = job.toured() else job.packed(tracker.timing(course))
  routes.map(states => nodes_of(states, tracker))
}

// The checklist stays blank, and each way of building the walks works on a copy. `times` has one
// for each of the maze's states.
type Job {
  maze: Maze,
  regions: Components,
  checklist: Checklist,
  times: List<u32>,
  time_limit: Int,
}

// Returns the states of each of the fewest walks that's within the time limit, if those cover every
// goal. Then any walk that's over the limit was spare.
fn Job.toured(self) -> List<List<Int>>? {
  fitting = @fitting_walks()
  if @checklist.is_completed_by(fitting) { fitting } else { none }
}

fn Job.fitting_walks(self) -> List<List<Int>> {
  flow = Flow.new(@maze, @regions, Set.of(@checklist.homes))
  var tourist = Tourist.new(@maze, @regions, @checklist, flow.stops()), fitting = List<List<Int>>()
  for stops in flow.outlines(@maze) {
    tourist.begin_walk(stops)
    if @walk_in_time(edit tourist) is some(states) {
      fitting.push(states)
    } else if @checklist.may_have_spares {
      // The later walks depend on what this one covers, and have to be the same as with no limit.
      tourist.skip_rest_of_walk()
    } else {
      // This walk is needed, so building the others would be wasted work.
      break
    }
  }

  fitting
}

// Collects the tourist's current walk, or returns none as soon as it's over the time limit. The
// whole of such a walk can be far larger than the plan that's packed in its place.
fn Job.walk_in_time(self, edit tourist: Tourist) -> List<Int>? {
  var states = List<Int>(), time = 0
  while tourist.next_leg() is some(leg) {
    time += leg.sum(state => Int(@times[state]))
    if time > @time_limit { return none }
    states.extend(leg)
  }

  states
}

fn nodes_of(states: [Int], tracker: Tracker) -> NodePath {
  states.filter(state => state < tracker.state_count()).map(state => tracker.node_of(state))
}

// The moves that stay in their region.
fn inside(moves: Graph, regions: Components) -> Graph {
  moves.filter_edges((from, edge) => regions.labels[from] == regions.labels[edge.target])
}
