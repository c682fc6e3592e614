// Follows a walk one node at a time, and knows which paths it has just completed.
//
// This is an Aho-Corasick automaton whose letters are the graph's nodes. A state stands for the
// longest beginning of any tracked path that the walk ends with, which is just the overlap that the
// next path could use. So a short route between two states joins two paths by their overlap, and a
// route that keeps out of the banned states avoids every impossible sequence.

import graph { Graph }
import ./links { Links, NodePath }

// Where walks may go.
pub data Course { links: Links, starts: List<Int>, finishes: Set<Int>, impossible: List<NodePath> }

// The states below the graph's node count are the single nodes, and have their numbers.
pub type Tracker {
  links: Links,
  states: List<State> = [],
  moves: List<u32> = [],      // For each state, the next state by each of its node's links.
  shorter_match: List<u32?>,  // For each path, the longest other path that it ends with.
}

type State {
  node: u32,
  first_move: Int,
  longest_match: u32? = none,  // The longest path that this state ends with.
  is_banned: Bool = false,     // Whether it ends with an impossible sequence.
}

// The paths have to follow the course's links, and differ from each other.
pub fn Tracker.new(course: Course, paths: [NodePath]) -> Tracker {
  var tracker = Tracker { links: course.links, shorter_match: List.filled(paths.size, none) }
  for node in 0..course.links.node_count { _ = tracker.add_state(node) }
  for number, path in paths {
    state = tracker.add_path(path)
    tracker.states[state].longest_match = u32(number)
  }

  for sequence in course.impossible {
    state = tracker.add_path(sequence)
    tracker.states[state].is_banned = true
  }

  tracker.link_overlaps()
  tracker
}

// Until the overlaps are linked, a move to a single node's state means that no path goes that way.
fn Tracker.add_state(edit self, node: Int) -> Int {
  @states.push(State { node: u32(node), first_move: @moves.size })
  @moves.extend(@links.successors(node))
  @states.size - 1
}

fn Tracker.add_path(edit self, path: [Int]) -> Int {
  var state = path[0]
  for node in path[1..] {
    move = @move_to(state, node)
    if @moves[move] < @links.node_count {
      added = @add_state(node)
      @moves[move] = u32(added)
    }

    state = @moves[move]
  }

  state
}

// Gives each state what it inherits from its fallback, which is the longest other state that it
// ends with. A fallback is shorter, so going breadth first completes it before it's needed. It has
// the same node, so its moves are in the same order.
fn Tracker.link_overlaps(edit self) {
  var queue = Deque<(Int, Int)>()
  for node in 0..@links.node_count {
    for choice, successor in @links.successors(node) {
      next = Int(@moves[@states[node].first_move + choice])
      if next >= @links.node_count { queue.push_back((next, Int(successor))) }
    }
  }

  while queue.pop_front() is some((number, fallback_number)) {
    fallback = @states[fallback_number]
    edit state = @states[number]
    if fallback.is_banned { state.is_banned = true }
    if state.longest_match is some(path) {
      @shorter_match[path] = fallback.longest_match
    } else {
      state.longest_match = fallback.longest_match
    }

    for choice in 0..@links.successors(state.node).size {
      inherited = @moves[fallback.first_move + choice]
      edit next = @moves[state.first_move + choice]
      if next < @links.node_count {
        next = inherited
      } else {
        queue.push_back((Int(next), Int(inherited)))
      }
    }
  }
}

fn Tracker.move_to(self, state: Int, node: Int) -> Int {
  successors = @links.successors(@states[state].node)
  choice = successors.partition_point(successor => successor < node)
  if successors.get(choice) != u32(node) { panic("a path has to follow the links") }
  @states[state].first_move + choice
}

pub fn Tracker.state_count(self) -> Size { @states.size }

pub fn Tracker.node_of(self, state: Int) -> Int { @states[state].node }

// Returns the state after each of a walk's nodes.
pub fn Tracker.states_along(self, walk: [Int]) -> List<Int> {
  var states: List<Int> = [walk[0]]
  for node in walk[1..] { states.push(@moves[@move_to(states[states.size - 1], node)]) }
  states
}

pub fn Tracker.has_impossible(self, walk: [Int]) -> Bool {
  @states_along(walk).any(state => @states[state].is_banned)
}

// Visits each path that a walk has just completed if it's in this state, longest first.
pub fn Tracker.each_match(self, state: Int, visit: fn(Int)) {
  var next = @states[state].longest_match
  while next is some(path) {
    visit(path)
    next = @shorter_match[path]
  }
}

// The moves that a walk may make, as a graph of the tracker's states and two more. The allowed
// walks are just its routes from `begin` to `end`.
pub data Maze { moves: Graph, begin: Size, end: Size, is_reached: List<Bool>, can_end: List<Bool> }

pub fn Tracker.maze(self, course: Course) -> Maze {
  begin = @states.size
  end = begin + 1
  var moves = Graph.new()
  for state in @states {
    if not state.is_banned {
      moves_from_here = @moves[state.first_move..][..@links.successors(state.node).size]
      for next in moves_from_here {
        if not @states[next].is_banned { moves.add(next) }
      }

      if course.finishes.has(Int(state.node)) { moves.add(end) }
    }

    moves.end_node()
  }

  moves.add_all(course.starts.filter(start => not @states[start].is_banned))
  moves.end_node()  // That was begin.
  moves.end_node()  // No move leaves end.

  is_reached = moves.reached([begin])
  can_end = moves.reversed().reached([end])
  Maze { moves, begin, end, is_reached, can_end }
}

// Whether some allowed walk goes through a state.
pub fn Maze.is_usable(self, state: Int) -> Bool { @is_reached[state] and @can_end[state] }
