// Why no allowed walk is quicker than the timing says.

part of tracker

// The `graph` package makes no promise of a route whose cost wouldn't fit in an Int.
spec fn is_within(routes: ShortestPaths, state: Int, time: Int) -> Bool {
  time >= Int.max_value() or (routes.has_path(state) and routes.cost_spec(state) <= time)
}

// Whether getting to one state takes at most `time` more than getting to another.
spec fn keeps_up(routes: ShortestPaths, from: Int, to: Int, time: Int) -> Bool {
  not routes.has_path(from) or is_within(routes, to, routes.cost_spec(from) + time)
}

spec fn Timing.time_at(self, state: Int) -> Int { Int(@times.get(state) else 0) }

pub spec fn Timing.time_through(self, state: Int) -> Int? {
  if not (@from_begin.has_path(state) and @to_end.has_path(state)) { return none }
  @from_begin.cost_spec(state) + @to_end.cost_spec(state) - @time_at(state)
}

// Whether going from one state to another would make no route quicker.
spec fn Timing.gains_nothing(self, from: Int, to: Int) -> Bool {
  keeps_up(@from_begin, from, to, @time_at(to)) and keeps_up(@to_end, to, from, @time_at(from))
}

// Whether the states have their nodes' times, and the searches tried each move that they had to.
pub spec fn Tracker.is_timed(self, course: Course, timing: Timing) -> Bool {
  spec size = @begin() + 2
  timing.times.size == size
    and (every state, time in timing.times {
      time == if state < @state_count() { course.time_at(@node_of(state)) } else { 0 }
    })
    and is_within(timing.from_begin, size - 2, 0)
    and is_within(timing.to_end, size - 1, 0)
    and every from in 0..size {
      every to in 0..size {
        not @may_move(course, from, to) or timing.gains_nothing(from, to)
      }
    }
}

// The junctions between a state and the open states in its row take no time.
proof fn junctions_are_free(
  tracker: Tracker,
  course: Course,
  timing: Timing,
  from: Int,
  row: Row,
  to: Int,
) {
  require tracker.is_timed(course, timing), tracker.is_open(to), tracker.has_row(from, row)
  claim if any item in items_of(row, tracker.trie.halves.items) { item == to } {
    timing.gains_nothing(from, to)
  }

  decreases if from < tracker.state_count() { tracker.begin() } else { from }

  if row is :split(left, right, _) {
    rows = tracker.trie.halves.rows
    junctions_are_free(tracker, course, timing, tracker.junction(left), rows[left], to)
    junctions_are_free(tracker, course, timing, tracker.junction(right), rows[right], to)
  }
}

proof fn step_gains_nothing(
  tracker: Tracker,
  course: Course,
  timing: Timing,
  walk: [Int],
  last: Int,
) {
  require tracker.tracks(course, tracker.paths()), tracker.is_timed(course, timing)
  require course.allows(walk), 0 < last < walk.size

  spec from = tracker.state_at(walk, last - 1)
  spec to = tracker.state_at(walk, last)
  claim timing.gains_nothing(from, to)
  claim timing.time_at(from) == course.time_at(walk[last - 1])
  claim timing.time_at(to) == course.time_at(walk[last])

  stays_open(tracker, course, walk, last - 1)
  stays_open(tracker, course, walk, last)
  junctions_are_free(tracker, course, timing, from, tracker.trie.moves[from], to)
}

proof fn arrives_no_sooner(
  tracker: Tracker,
  course: Course,
  timing: Timing,
  walk: [Int],
  last: Int,
) {
  require tracker.tracks(course, tracker.paths()), tracker.is_timed(course, timing)
  require course.allows(walk), 0 <= last < walk.size
  claim is_within(
    timing.from_begin,
    tracker.state_at(walk, last),
    course.total_time(walk[..last + 1]),
  )
  decreases last

  if last > 0 {
    arrives_no_sooner(tracker, course, timing, walk, last - 1)
    step_gains_nothing(tracker, course, timing, walk, last)
  } else {
    stays_open(tracker, course, walk, last)
  }
}

proof fn ends_no_sooner(tracker: Tracker, course: Course, timing: Timing, walk: [Int], last: Int) {
  require tracker.tracks(course, tracker.paths()), tracker.is_timed(course, timing)
  require course.allows(walk), 0 <= last < walk.size
  claim is_within(timing.to_end, tracker.state_at(walk, last), course.total_time(walk[last..]))
  decreases walk.size - last

  if last < walk.size - 1 {
    ends_no_sooner(tracker, course, timing, walk, last + 1)
    step_gains_nothing(tracker, course, timing, walk, last + 1)
  } else {
    stays_open(tracker, course, walk, last)
  }
}

// If an allowed walk contains one of the paths, then some state completes that path, and is timed
// as no slower than the walk.
pub proof fn is_completed_in_time(
  tracker: Tracker,
  course: Course,
  timing: Timing,
  walk: [Int],
  number: Int,
) {
  require tracker.tracks(course, tracker.paths()), tracker.is_timed(course, timing)
  require course.allows(walk), 0 <= number < tracker.paths().size

  spec path = tracker.paths()[number]
  spec is_in_time = any state in 0..tracker.state_count() {
    tracker.completes(state, number)
      and timing.time_through(state) is some(time)
      and time <= course.total_time(walk)
  }

  spec fits = course.total_time(walk) < Int.max_value()
  claim if fits and contains(walk, path) { is_in_time }

  prove every at in 0..walk.size + 1 {
    if fits and is_at(walk, path, at) { is_in_time }
  } by {
    last = at + path.size - 1
    stays_open(tracker, course, walk, last)
    arrives_no_sooner(tracker, course, timing, walk, last)
    ends_no_sooner(tracker, course, timing, walk, last)
    completes_at(tracker, walk, last, tracker.state_at(walk, last))
  }
}
