// Finds the tracker's states that an allowed walk can go through.

part of tracker

// The moves that a walk may make, as a graph of the tracker's states and two more. The allowed
// walks are just its routes from `begin` to `end`.
pub data Maze { moves: Graph, begin: Size, end: Size, is_reached: List<Bool>, can_end: List<Bool> }

// Whether some allowed walk goes through a state.
pub fn Maze.is_usable(self, state: Int) -> Bool { @is_reached[state] and @can_end[state] }

pub fn Tracker.maze(self, course: Course) -> Maze {
  claim @misses_no_move(course, result)

  begin = @state_count()
  end = begin + 1
  var edges = @allowed_moves(course)
  spec forward = edges
  moves = Graph.from_edges(end + 1, edges) else panic("the maze has more than 2^30 states or moves")
  is_reached = reached(moves, begin, proof_only(edges))

  turn_round(edit edges)
  back_moves = Graph.from_edges(end + 1, edges) else panic("it's the same size as the maze")
  can_end = reached(back_moves, end, proof_only(edges))
  prove every at, edge in forward { not can_end[edge.1] or can_end[edge.0] } by {
    prove edges[at] == (edge.1, edge.0)
  }

  Maze { moves, begin, end, is_reached, can_end }
}

fn turn_round(edit edges: [(Int, Int)]) {
  claim every at, edge in old edges { edges[at] == (edge.1, edge.0) }

  for edit edge in edges { edge = (edge.1, edge.0) }
}

// Whether the maze has to have this move. Its last two states are `begin` and `end`.
spec fn Tracker.may_move(self, course: Course, from: Int, to: Int) -> Bool {
  spec begin = @state_count()
  if from == begin { return course.starts.has(to) and @is_open(to) }
  @is_open(from)
    and if to == begin + 1 {
      course.finishes.has(@node_of(from))
    } else {
      @trie.leads(from, to) and @is_open(to)
    }
}

spec fn Tracker.is_open(self, state: Int) -> Bool {
  0 <= state < @state_count() and not @marks.is_banned[state]
}

// Whether the maze's searches followed each move that they had to.
pub spec fn Tracker.misses_no_move(self, course: Course, maze: Maze) -> Bool {
  spec size = @state_count() + 2
  maze.is_reached.size == size
    and maze.can_end.size == size
    and maze.is_reached[size - 2]
    and maze.can_end[size - 1]
    and every from in 0..size {
      every to in 0..size {
        if @may_move(course, from, to) {
          (maze.is_reached[to] or not maze.is_reached[from])
            and (maze.can_end[from] or not maze.can_end[to])
        }
      }
    }
}

fn Tracker.allowed_moves(self, course: Course) -> List<(Int, Int)> {
  claim every from in 0..@state_count() + 2 {
    every to in 0..@state_count() + 2 { not @may_move(course, from, to) or result.has((from, to)) }
  }

  begin = @state_count()
  var edges = List<(Int, Int)>()
  for from in 0..=begin {
    invariant every earlier in 0..from {
      every to in 0..begin + 2 {
        not @may_move(course, earlier, to) or edges.has((earlier, to))
      }
    }

    @add_moves(course, from, edit edges)
  }

  edges
}

fn Tracker.add_moves(self, course: Course, from: Int, edit edges: List<(Int, Int)>) {
  claim (old edges).is_prefix_of(edges)
  claim every to in 0..@state_count() + 2 {
    not @may_move(course, from, to) or edges.has((from, to))
  }

  is_banned = @marks.is_banned
  begin = @state_count()
  if from == begin {
    for start in course.starts {
      if not is_banned[start] { edges.push((from, start)) }
    }
  } else if not is_banned[from] {
    ways_on = @trie.listed_moves(from)
    for choice, next in ways_on {
      invariant every earlier in 0..choice {
        not @is_open(ways_on[earlier]) or edges.has((from, Int(ways_on[earlier])))
      }

      if not is_banned[next] { edges.push((from, Int(next))) }
    }

    if course.finishes.has(@node_of(from)) { edges.push((from, begin + 1)) }
  }
}

// Flags the nodes that `start` leads to. `Graph.reached` would do, but its result isn't proved.
fn reached(moves: Graph, start: Int, edges: ProofOnly<List<(Int, Int)>>) -> List<Bool> {
  proved require Graph.from_edges(moves.node_count, edges) is some(made) and identical(made, moves)
  claim result.size == moves.node_count and result[start]
  claim every edge in edges { not result[edge.0] or result[edge.1] }

  var is_reached = List.filled(moves.node_count, false)

  // allow(slow-guard): the list that it checks has one start.
  _ = moves.mark_reached(edit is_reached, [start], (_, _) => true)
  is_reached
}

spec fn Tracker.state_at(self, walk: [Int], last: Int) -> Int {
  if 0 <= last < walk.size { @trie.state_after(walk[..last + 1]) } else { -1 }
}

// An allowed walk is never in a banned state, since that would end with an impossible sequence.
proof fn stays_open(tracker: Tracker, course: Course, walk: [Int], last: Int) {
  require tracker.tracks(course, tracker.paths()), course.allows(walk), 0 <= last < walk.size

  spec state = tracker.state_at(walk, last)
  claim tracker.is_after(state, walk[..last + 1]) and tracker.is_open(state)
  claim tracker.node_of(state) == walk[last]
  claim if last == 0 {
    state == walk[0]
  } else {
    tracker.trie.leads(tracker.state_at(walk, last - 1), state)
  }

  follows(tracker.trie, walk[..last + 1])
  prove every sequence in course.impossible {
    not ends_with(tracker.trie.words[state], sequence)
  } by {
    endings.ending_of_ending(walk[..last + 1], tracker.trie.words[state], sequence)
  }
}

proof fn stays_reached(tracker: Tracker, course: Course, maze: Maze, walk: [Int], last: Int) {
  require tracker.tracks(course, tracker.paths()), tracker.misses_no_move(course, maze)
  require course.allows(walk), 0 <= last < walk.size
  claim maze.is_reached.get(tracker.state_at(walk, last)) == true
  decreases last

  stays_open(tracker, course, walk, last)
  if last > 0 {
    stays_open(tracker, course, walk, last - 1)
    stays_reached(tracker, course, maze, walk, last - 1)
  }
}

proof fn can_still_end(tracker: Tracker, course: Course, maze: Maze, walk: [Int], last: Int) {
  require tracker.tracks(course, tracker.paths()), tracker.misses_no_move(course, maze)
  require course.allows(walk), 0 <= last < walk.size
  claim maze.can_end.get(tracker.state_at(walk, last)) == true
  decreases walk.size - last

  stays_open(tracker, course, walk, last)
  if last < walk.size - 1 {
    stays_open(tracker, course, walk, last + 1)
    can_still_end(tracker, course, maze, walk, last + 1)
  }
}

// If an allowed walk contains one of the paths, then some usable state completes that path.
pub proof fn is_completed_somewhere(
  tracker: Tracker,
  course: Course,
  maze: Maze,
  walk: [Int],
  number: Int,
) {
  require tracker.tracks(course, tracker.paths()), tracker.misses_no_move(course, maze)
  require course.allows(walk), 0 <= number < tracker.paths().size

  spec path = tracker.paths()[number]
  claim if contains(walk, path) {
    any state in 0..tracker.state_count() {
      maze.is_usable(state) and tracker.completes(state, number)
    }
  }

  prove every at in 0..walk.size + 1 {
    if is_at(walk, path, at) {
      any state in 0..tracker.state_count() {
        maze.is_usable(state) and tracker.completes(state, number)
      }
    }
  } by {
    last = at + path.size - 1
    stays_open(tracker, course, walk, last)
    stays_reached(tracker, course, maze, walk, last)
    can_still_end(tracker, course, maze, walk, last)
    completes_at(tracker, walk, last, tracker.state_at(walk, last))
  }
}
