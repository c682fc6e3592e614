// Follows a walk one node at a time, and knows which paths it has just completed.
//
// This is an Aho-Corasick automaton whose letters are the graph's nodes. A state stands for the
// longest beginning of any tracked path that the walk ends with, which is just the overlap that the
// next path could use. So a short route between two states joins two paths by their overlap, and a
// route that keeps out of the banned states avoids every impossible sequence.

import graph { Graph }
import ./links { Links, NodePath }
import ./trie { Overlap, Trie, is_level, no_later_level }

// Where walks may go.
pub data Course { links: Links, starts: List<Int>, finishes: Set<Int>, impossible: List<NodePath> }

pub type Tracker { trie: Trie, marks: Marks }
  claim every state in 0..@trie.states.size { @trie.is_linked(state) }

// What each state's word ends with.
type Marks {
  longest_match: List<u32?>,  // For each state, the longest path that it ends with.
  shorter_match: List<u32?>,  // For each path, the longest other path that it ends with.
  is_banned: List<Bool>,      // For each state, whether it ends with an impossible sequence.
}

// The paths have to follow the course's links, and differ from each other.
pub fn Tracker.new(course: Course, paths: [NodePath]) -> Tracker {
  var trie = Trie.new(course.links)
  path_states = trie.add_all(paths)
  banned_states = trie.add_all(course.impossible)
  var marks = Marks.new(trie.states.size, path_states, banned_states)
  var level = trie.first_level()
  var size = 1
  while not level.is_empty() {
    invariant is_level(level, trie.words, size) and trie.is_linked_below(size)

    marks.inherit(level)
    level = trie.link(level, proof_only(size))
    size += 1
  }

  proof no_later_level(trie.words, size)
  Tracker { trie, marks }
}

// Marks just the states whose whole words are paths or impossible sequences.
fn Marks.new(state_count: Size, path_states: [u32], banned_states: [u32]) -> Marks {
  var longest_match: List<u32?> = List.filled(state_count, none)
  for path, state in path_states { longest_match[state] = u32(path) }
  var is_banned = List.filled(state_count, false)
  for state in banned_states { is_banned[state] = true }
  Marks { longest_match, shorter_match: List.filled(path_states.size, none), is_banned }
}

// Gives each of a level's states the marks of its fallback.
fn Marks.inherit(edit self, level: [Overlap]) {
  for overlap in level {
    fallback = overlap.fallback else continue
    if @is_banned[fallback] { @is_banned[overlap.state] = true }
    if @longest_match[overlap.state] is some(path) {
      @shorter_match[path] = @longest_match[fallback]
    } else {
      @longest_match[overlap.state] = @longest_match[fallback]
    }
  }
}

pub fn Tracker.state_count(self) -> Size { @trie.states.size }

pub fn Tracker.node_of(self, state: Int) -> Int { @trie.states[state].node }

// Returns the state after each of a walk's nodes.
pub fn Tracker.states_along(self, walk: [Int]) -> List<Int> { @trie.states_along(walk) }

pub fn Tracker.has_impossible(self, walk: [Int]) -> Bool {
  @states_along(walk).any(state => @marks.is_banned[state])
}

// Visits each path that a walk has just completed if it's in this state, longest first.
pub fn Tracker.each_match(self, state: Int, visit: fn(Int)) {
  var next = @marks.longest_match[state]
  while next is some(path) {
    visit(path)
    next = @marks.shorter_match[path]
  }
}

// The moves that a walk may make, as a graph of the tracker's states and two more. The allowed
// walks are just its routes from `begin` to `end`.
pub data Maze { moves: Graph, begin: Size, end: Size, is_reached: List<Bool>, can_end: List<Bool> }

pub fn Tracker.maze(self, course: Course) -> Maze {
  begin = @state_count()
  end = begin + 1
  is_banned = @marks.is_banned
  var moves = Graph.new()
  for state in 0..@state_count() {
    if not is_banned[state] {
      for next in @trie.moves_from(state) {
        if not is_banned[next] { moves.add(next) }
      }

      if course.finishes.has(@node_of(state)) { moves.add(end) }
    }

    moves.end_node()
  }

  moves.add_all(course.starts.filter(start => not is_banned[start]))
  moves.end_node()  // That was begin.
  moves.end_node()  // No move leaves end.

  is_reached = moves.reached([begin])
  can_end = moves.reversed().reached([end])
  Maze { moves, begin, end, is_reached, can_end }
}

// Whether some allowed walk goes through a state.
pub fn Maze.is_usable(self, state: Int) -> Bool { @is_reached[state] and @can_end[state] }
