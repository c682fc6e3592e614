// Finds the tracker's states that an allowed walk can go through.

part of tracker

// The moves that a walk may make, as a graph whose routes from `begin` to `end` are just the
// allowed walks. Its states are the tracker's, then a *junction* for each half of a long row of
// moves, and then those two.
//
// A state with a long row leads to its halves' junctions, which lead on in the same way. States
// share those, so a node with many links in and out needs no move for each pair of them.
pub data Maze {
  moves: Graph,
  first_junction: Size,
  begin: Size,
  end: Size,
  is_reached: List<Bool>,
  can_end: List<Bool>,
}

// How many steps a state adds to a walk. Only the tracker's states are at a node.
pub fn Maze.steps_at(self, state: Int) -> u32 {
  if state < @first_junction { 1 } else { 0 }
}

// Whether some allowed walk goes through a state.
pub fn Maze.is_usable(self, state: Int) -> Bool { @is_reached[state] and @can_end[state] }

pub fn Tracker.maze(self, course: Course) -> Maze {
  claim @misses_no_move(course, result)

  begin = @begin()
  end = begin + 1
  var edges = @allowed_moves(course)
  spec forward = edges
  moves = Graph.from_edges(end + 1, edges) else panic("the maze has more than 2^30 states or moves")
  is_reached = reached(moves, begin, proof_only(edges))

  turn_round(edit edges)
  back_moves = Graph.from_edges(end + 1, edges) else panic("it's the same size as the maze")
  can_end = reached(back_moves, end, proof_only(edges))
  prove every at, edge in forward { not can_end[edge.1] or can_end[edge.0] } by {
    prove edges[at] == (edge.1, edge.0)
  }

  Maze { moves, first_junction: @state_count(), begin, end, is_reached, can_end }
}

fn Tracker.junction(self, half: Int) -> Int { @state_count() + half }

fn Tracker.begin(self) -> Int { @junction(@trie.halves.rows.size) }

fn turn_round(edit edges: [(Int, Int)]) {
  claim every at, edge in old edges { edges[at] == (edge.1, edge.0) }

  for edit edge in edges { edge = (edge.1, edge.0) }
}

// Whether the maze has to have this move. Its last two states are `begin` and `end`.
spec fn Tracker.may_move(self, course: Course, from: Int, to: Int) -> Bool {
  if from == @begin() { return course.starts.has(to) and @is_open(to) }
  if @is_open(from) {
    return @row_leads(@trie.moves[from], to)
      or (to == @begin() + 1 and course.finishes.has(@node_of(from)))
  }

  @trie.halves.rows.get(from - @state_count()) is some(row) and @row_leads(row, to)
}

spec fn Tracker.row_leads(self, row: Row, to: Int) -> Bool {
  match row {
    :whole(items) => @is_open(to) and any item in items { item == to }
    :split(left, right, _) => to == @junction(left) or to == @junction(right)
  }
}

// Whether this is the row of an open state or a junction.
spec fn Tracker.has_row(self, from: Int, row: Row) -> Bool {
  if @is_open(from) {
    @trie.moves[from] == row
  } else {
    @trie.halves.rows.get(from - @state_count()) == row
  }
}

spec fn Tracker.is_open(self, state: Int) -> Bool {
  0 <= state < @state_count() and not @marks.is_banned[state]
}

// Whether the maze's searches followed each move that they had to.
pub spec fn Tracker.misses_no_move(self, course: Course, maze: Maze) -> Bool {
  spec size = @begin() + 2
  maze.is_reached.size == size
    and maze.can_end.size == size
    and maze.is_reached[size - 2]
    and maze.can_end[size - 1]
    and every from in 0..size {
      every to in 0..size {
        if @may_move(course, from, to) {
          (maze.is_reached[to] or not maze.is_reached[from])
            and (maze.can_end[from] or not maze.can_end[to])
        }
      }
    }
}

fn Tracker.allowed_moves(self, course: Course) -> List<(Int, Int)> {
  claim every from in 0..@begin() + 2 {
    every to in 0..@begin() + 2 { not @may_move(course, from, to) or result.has((from, to)) }
  }

  begin = @begin()
  var edges = List<(Int, Int)>()
  for from in 0..=begin {
    invariant every earlier in 0..from {
      every to in 0..begin + 2 {
        not @may_move(course, earlier, to) or edges.has((earlier, to))
      }
    }

    @add_moves(course, from, edit edges)
  }

  edges
}

fn Tracker.add_moves(self, course: Course, from: Int, edit edges: List<(Int, Int)>) {
  claim (old edges).is_prefix_of(edges)
  claim every to in 0..@begin() + 2 { not @may_move(course, from, to) or edges.has((from, to)) }

  is_banned = @marks.is_banned
  if from == @begin() {
    for start in course.starts {
      if not is_banned[start] { edges.push((from, start)) }
    }
  } else if from >= @state_count() {
    @add_row(from, @trie.halves.rows[from - @state_count()], edit edges)
  } else if not is_banned[from] {
    @add_row(from, @trie.moves[from], edit edges)
    if course.finishes.has(@node_of(from)) { edges.push((from, @begin() + 1)) }
  }
}

fn Tracker.add_row(self, from: Int, row: Row, edit edges: List<(Int, Int)>) {
  claim (old edges).is_prefix_of(edges)
  claim every to in 0..@begin() + 2 { not @row_leads(row, to) or edges.has((from, to)) }

  match row {
    :whole(items) => for next in items {
      if not @marks.is_banned[next] { edges.push((from, Int(next))) }
    }
    :split(left, right, _) => {
      edges.push((from, @junction(left)))
      edges.push((from, @junction(right)))
    }
  }
}

// Flags the nodes that `start` leads to. `Graph.reached` would do, but its result isn't proved.
fn reached(moves: Graph, start: Int, edges: ProofOnly<List<(Int, Int)>>) -> List<Bool> {
  proved require Graph.from_edges(moves.node_count, edges) is some(made) and identical(made, moves)
  claim result.size == moves.node_count and result[start]
  claim every edge in edges { not result[edge.0] or result[edge.1] }

  var is_reached = List.filled(moves.node_count, false)

  // allow(slow-guard): the list that it checks has one start.
  _ = moves.mark_reached(edit is_reached, [start], (_, _) => true)
  is_reached
}

spec fn Tracker.state_at(self, walk: [Int], last: Int) -> Int {
  if 0 <= last < walk.size { @trie.state_after(walk[..last + 1]) } else { -1 }
}

// An allowed walk is never in a banned state, since that would end with an impossible sequence.
proof fn stays_open(tracker: Tracker, course: Course, walk: [Int], last: Int) {
  require tracker.tracks(course, tracker.paths()), course.allows(walk), 0 <= last < walk.size

  spec state = tracker.state_at(walk, last)
  claim tracker.is_after(state, walk[..last + 1]) and tracker.is_open(state)
  claim tracker.node_of(state) == walk[last]
  claim if last == 0 {
    state == walk[0]
  } else {
    tracker.trie.leads(tracker.state_at(walk, last - 1), state)
  }

  follows(tracker.trie, walk[..last + 1])
  prove every sequence in course.impossible {
    not ends_with(tracker.trie.words[state], sequence)
  } by {
    endings.ending_of_ending(walk[..last + 1], tracker.trie.words[state], sequence)
  }
}

// A state or a junction leads to each open state in its row, through the junctions of its halves.
proof fn leads_to_item(tracker: Tracker, course: Course, maze: Maze, from: Int, row: Row, to: Int) {
  require tracker.misses_no_move(course, maze), tracker.is_open(to), tracker.has_row(from, row)
  claim if any item in items_of(row, tracker.trie.halves.items) { item == to } {
    (maze.is_reached[to] or not maze.is_reached[from])
      and (maze.can_end[from] or not maze.can_end[to])
  }

  decreases if from < tracker.state_count() { tracker.begin() } else { from }

  if row is :split(left, right, _) {
    leads_to_item(tracker, course, maze, tracker.junction(left), tracker.trie.halves.rows[left], to)
    leads_to_item(
      tracker,
      course,
      maze,
      tracker.junction(right),
      tracker.trie.halves.rows[right],
      to,
    )
  }
}

proof fn stays_reached(tracker: Tracker, course: Course, maze: Maze, walk: [Int], last: Int) {
  require tracker.tracks(course, tracker.paths()), tracker.misses_no_move(course, maze)
  require course.allows(walk), 0 <= last < walk.size
  claim maze.is_reached.get(tracker.state_at(walk, last)) == true
  decreases last

  stays_open(tracker, course, walk, last)
  if last > 0 {
    stays_open(tracker, course, walk, last - 1)
    stays_reached(tracker, course, maze, walk, last - 1)
    from = tracker.state_at(walk, last - 1)
    leads_to_item(
      tracker,
      course,
      maze,
      from,
      tracker.trie.moves[from],
      tracker.state_at(walk, last),
    )
  }
}

proof fn can_still_end(tracker: Tracker, course: Course, maze: Maze, walk: [Int], last: Int) {
  require tracker.tracks(course, tracker.paths()), tracker.misses_no_move(course, maze)
  require course.allows(walk), 0 <= last < walk.size
  claim maze.can_end.get(tracker.state_at(walk, last)) == true
  decreases walk.size - last

  stays_open(tracker, course, walk, last)
  if last < walk.size - 1 {
    stays_open(tracker, course, walk, last + 1)
    can_still_end(tracker, course, maze, walk, last + 1)
    from = tracker.state_at(walk, last)
    leads_to_item(
      tracker,
      course,
      maze,
      from,
      tracker.trie.moves[from],
      tracker.state_at(walk, last + 1),
    )
  }
}

// If an allowed walk contains one of the paths, then some usable state completes that path.
pub proof fn is_completed_somewhere(
  tracker: Tracker,
  course: Course,
  maze: Maze,
  walk: [Int],
  number: Int,
) {
  require tracker.tracks(course, tracker.paths()), tracker.misses_no_move(course, maze)
  require course.allows(walk), 0 <= number < tracker.paths().size

  spec path = tracker.paths()[number]
  claim if contains(walk, path) {
    any state in 0..tracker.state_count() {
      maze.is_usable(state) and tracker.completes(state, number)
    }
  }

  prove every at in 0..walk.size + 1 {
    if is_at(walk, path, at) {
      any state in 0..tracker.state_count() {
        maze.is_usable(state) and tracker.completes(state, number)
      }
    }
  } by {
    last = at + path.size - 1
    stays_open(tracker, course, walk, last)
    stays_reached(tracker, course, maze, walk, last)
    can_still_end(tracker, course, maze, walk, last)
    completes_at(tracker, walk, last, tracker.state_at(walk, last))
  }
}
