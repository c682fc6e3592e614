// Follows a walk one node at a time, and knows which paths it has just completed.
//
// This is an Aho-Corasick automaton whose letters are the graph's nodes. A state stands for the
// longest beginning of any tracked path that the walk ends with, which is just the overlap that the
// next path could use. So a short route between two states joins two paths by their overlap, and a
// route that keeps out of the banned states avoids every impossible sequence.

part maze, timing, proofs/timing

import graph { Graph, Network, ShortestPaths }
import ./endings { ends_with, is_longest }
import ./links { Links, NodePath }
import ./marks { Marks, Subject }
import ./rows { Row, items_of }
import ./sequences { avoids, contains, is_at }
import ./trie { Trie, follows, is_level, no_later_level }

// Where walks may go, and how long a visit to each node takes.
pub data Course {
  links: Links,
  starts: List<Int>,
  finishes: Set<Int>,
  impossible: List<NodePath>,
  times: List<u32>,
}

pub spec fn Course.time_at(self, node: Int) -> Int { Int(@times.get(node) else 0) }

pub spec fn Course.total_time(self, walk: [Int]) -> Int { walk.sum(node => @time_at(node)) }

pub fn Course.time_of(self, walk: [Int]) -> Int {
  claim result == @total_time(walk)

  walk.sum(node => Int(@times[node]))
}

pub spec fn Course.allows(self, walk: [Int]) -> Bool {
  @links.is_path(walk)
    and @starts.has(walk[0])
    and @finishes.has(walk[walk.size - 1])
    and avoids(walk, @impossible)
}

pub type Tracker { trie: Trie, marks: Marks }
  claim every state in 0..@trie.nodes.size { @trie.is_linked(state) }
  claim @marks.are_done() and @marks.subject.words == @trie.words

// Whether this tracks just these paths on this course.
pub spec fn Tracker.tracks(self, course: Course, paths: [NodePath]) -> Bool {
  identical(@trie.links, course.links)
    and @marks.subject.paths == paths
    and @marks.subject.impossible == course.impossible
}

// The paths have to follow the course's links.
pub fn Tracker.new(course: Course, paths: [NodePath]) -> Tracker {
  proved require paths.all_distinct(path => path)
  claim result.tracks(course, paths)

  var trie = Trie.new(course.links)
  path_states = trie.add_all(paths)
  banned_states = trie.add_all(course.impossible)
  spec subject = Subject { words: trie.words, paths, impossible: course.impossible }
  var marks = Marks.new(trie.nodes.size, path_states, banned_states, proof_only(subject))
  var level = trie.first_level()
  var size = 1
  while not level.is_empty() {
    // Every word that's shorter than this level's is complete.
    invariant trie.is_linked_below(size) and marks.are_done_below(size)

    marks.inherit(level, proof_only(size))
    level = trie.link(level, proof_only(size))
    size += 1
  }

  proof no_later_level(trie.words, size)
  Tracker { trie, marks }
}

pub fn Tracker.state_count(self) -> Size { @trie.nodes.size }

pub fn Tracker.node_of(self, state: Int) -> Int { @trie.nodes[state] }

// Whether this is the state that the walk leads to.
pub spec fn Tracker.is_after(self, state: Int, walk: [Int]) -> Bool {
  is_longest(state, @trie.words, walk)
}

// Returns the state after each of a walk's nodes.
pub fn Tracker.states_along(self, walk: [Int]) -> List<Int> {
  claim result.size == walk.size
  claim every last, state in result { @is_after(state, walk[..last + 1]) }

  @trie.states_along(walk)
}

pub fn Tracker.has_impossible(self, walk: [Int]) -> Bool {
  @states_along(walk).any(state => @marks.is_banned[state])
}

// Returns each path that a walk has just completed if it's in this state, longest first.
pub fn Tracker.matches(self, state: Int) -> List<Int> {
  claim every number in result { 0 <= number < @paths().size }
  claim every number in 0..@paths().size { result.has(number) == @completes(state, number) }

  @marks.matches(state)
}

pub spec fn Tracker.paths(self) -> [NodePath] {
  claim every path in result { path.size > 0 }

  @marks.subject.paths
}

pub spec fn Tracker.completes(self, state: Int, number: Int) -> Bool {
  word = @trie.words.get(state) else return false
  path = @paths().get(number) else return false
  ends_with(word, path)
}

// A walk's state says just which paths have ended at its last node.
pub proof fn completes_at(tracker: Tracker, walk: [Int], last: Int, state: Int) {
  require 0 <= last < walk.size, tracker.is_after(state, walk[..last + 1])
  claim 0 <= state < tracker.state_count()
  claim every number, path in tracker.paths() {
    tracker.completes(state, number) == is_at(walk, path, last + 1 - path.size)
  }
}
