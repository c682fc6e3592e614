// Keeps track of which goals are still to be covered.

part of building

type Checklist {
  goal_at: List<Int?>,  // The goal that each state completes.
  homes: List<Int>,     // For each goal, the region whose tour has to cover it.
  is_covered: List<Bool>,
  left_in: List<Int>,  // For each region, how many uncovered goals have their home there.

  // Whether some goal can be covered away from its home. If not, each of the fewest walks is
  // needed.
  may_have_spares: Bool,
}

// A goal only has several usable states if it's in the middle of an impossible sequence. Then any
// will do as its home, though another might have saved a walk.
fn Checklist.new(tracker: Tracker, maze: Maze, regions: Components, goal_count: Size) -> Checklist {
  var goal_at: List<Int?> = List.filled(maze.moves.node_count, none)
  var first_states: List<Int?> = List.filled(goal_count, none)
  var may_have_spares = false
  for state in 0..tracker.state_count() {
    if not maze.is_usable(state) { continue }
    for goal in tracker.matches(state) {
      goal_at[state] = goal
      first = first_states[goal] else state
      first_states[goal] = first
      if regions.labels[first] != regions.labels[state] { may_have_spares = true }
    }
  }

  homes = first_states.map(state => Int(regions.labels[state else panic("each goal is coverable")]))
  var left_in = List.filled(regions.count, 0)
  for home in homes { left_in[home] += 1 }
  Checklist { goal_at, homes, is_covered: List.filled(goal_count, false), left_in, may_have_spares }
}

fn Checklist.is_wanted(self, state: Int) -> Bool {
  @goal_at[state] is some(goal) and not @is_covered[goal]
}

fn Checklist.visit(edit self, state: Int) {
  if @goal_at[state] is some(goal) and not @is_covered[goal] {
    @is_covered[goal] = true
    @left_in[@homes[goal]] -= 1
  }
}

// Whether these walks would cover every goal that's left.
fn Checklist.is_completed_by(self, walks: [List<Int>]) -> Bool {
  var after = copy self
  for states in walks {
    for state in states { after.visit(state) }
  }

  not after.is_covered.has(false)
}
