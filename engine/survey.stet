// Works out which requirements can be covered, which to aim for, and which a given walk covers.

import ./links { NodePath }
import ./sequences { contains, is_at, is_first_at }
import ./tracker { Course, Tracker, completes_at, is_completed_in_time, is_completed_somewhere }

// Why no walk can cover a requirement. If several apply, it's the first of them.
pub type Obstacle =
  | has_impossible_sequence
  | no_way_from_a_start
  | no_way_to_a_finish
  | too_long(needs: Int)  // The least time of any allowed walk that contains it.

Obstacle is Shown {
  fn text(self) -> Text {
    match self {
      :has_impossible_sequence => "it contains an impossible sequence"
      :no_way_from_a_start => "no allowed walk from a start gets through it"
      :no_way_to_a_finish => "no allowed walk gets from it to a finish"
      :too_long(needs) => "the quickest walk through it takes {needs}"
    }
  }
}

pub spec fn is_uncoverable(course: Course, path: [Int]) -> Bool {
  opaque
  every walk: NodePath { not (course.allows(walk) and contains(walk, path)) }
}

// Returns each requirement's obstacle, if it has one when there's no time limit.
pub fn obstacles(course: Course, requirements: [NodePath], tracker: Tracker) -> List<Obstacle?> {
  proved require tracker.tracks(course, requirements)
  claim result.size == requirements.size
  claim every number, path in requirements {
    result[number] is none or is_uncoverable(course, path)
  }

  claim every obstacle in result { obstacle is not some(:too_long(_)) }

  maze = tracker.maze(course)
  var is_reached = List.filled(requirements.size, false)
  var is_coverable = List.filled(requirements.size, false)
  for state in 0..tracker.state_count() {
    invariant every number, flag in is_coverable {
      flag or every earlier in 0..state {
        not (maze.is_usable(earlier) and tracker.completes(earlier, number))
      }
    }

    if not maze.is_reached[state] { continue }
    completed = tracker.matches(state)
    flag_all(edit is_reached, completed)
    if maze.can_end[state] { flag_all(edit is_coverable, completed) }
  }

  prove every number, path in requirements {
    if not is_coverable[number] { is_uncoverable(course, path) }
  } by {
    prove every walk: NodePath {
      if course.allows(walk) { not contains(walk, path) }
    } by {
      is_completed_somewhere(tracker, course, maze, walk, number)
    }
  }

  List.filled_by(requirements.size, path => {
    if is_coverable[path] { return none }
    if tracker.has_impossible(requirements[path]) { return :has_impossible_sequence }
    if is_reached[path] { :no_way_to_a_finish } else { :no_way_from_a_start }
  })
}

fn flag_all(edit flags: List<Bool>, numbers: [Int]) {
  claim flags.size == old flags.size
  claim every number, flag in flags { flag == (old flags[number] or numbers.has(number)) }

  for number in numbers { flags[number] = true }
}

pub spec fn takes_at_least(course: Course, path: [Int], time: Int) -> Bool {
  opaque
  every walk: NodePath {
    if course.allows(walk) and contains(walk, path) { course.total_time(walk) >= time }
  }
}

// Returns the least time of the allowed walks that contain each requirement, if there are any.
pub fn least_times(course: Course, requirements: [NodePath], tracker: Tracker) -> List<Int?> {
  proved require tracker.tracks(course, requirements)
  claim result.size == requirements.size
  claim every number, path in requirements {
    if result[number] is some(time) { takes_at_least(course, path, time) }
  }

  timing = tracker.timing(course)
  var least: List<Int?> = List.filled(requirements.size, none)
  for state in 0..tracker.state_count() {
    invariant every number, found in least {
      every earlier in 0..state {
        if tracker.completes(earlier, number) and timing.time_through(earlier) is some(time) {
          found is some(lowest) and lowest <= time
        }
      }
    }

    if timing.through(state) is some(time) { lower_all(edit least, tracker.matches(state), time) }
  }

  prove every number, path in requirements {
    if least[number] is some(time) { takes_at_least(course, path, time) }
  } by {
    prove every walk: NodePath {
      if course.allows(walk) and contains(walk, path) {
        not (least[number] is some(time) and course.total_time(walk) < time)
      }
    } by {
      is_completed_in_time(tracker, course, timing, walk, number)
    }
  }

  least
}

fn lower_all(edit least: List<Int?>, numbers: [Int], time: Int) {
  claim least.size == old least.size
  claim every number, found in least {
    found
      == if numbers.has(number) {
        min(time, old least[number] else time)
      } else {
        old least[number]
      }
  }

  for number in numbers { least[number] = min(time, least[number] else time) }
}

// Returns the open requirements that aren't part of another open one. Walks that cover these cover
// all of the rest.
pub fn goals(requirements: [NodePath], is_open: [Bool], tracker: Tracker) -> List<NodePath> {
  claim if requirements.all_distinct(path => path) { result.all_distinct(path => path) }

  var is_goal = copy is_open
  for outer, path in requirements {
    if not is_open[outer] { continue }
    for state in tracker.states_along(path) {
      for inner in tracker.matches(state) {
        if inner != outer { is_goal[inner] = false }
      }
    }
  }

  var found = List<NodePath>()
  for number, path in requirements {
    invariant every goal in found { requirements[..number].has(goal) }

    if is_goal[number] { found.push(path) }
  }

  found
}

// A requirement that a walk covers. `at` is the index in the walk's steps where it first begins.
pub data Cover { requirement: Size, at: Size }

// Whether the covers are just the requirements that are in the walk, each where it first begins.
pub spec fn are_covers<T: Exact>(covers: [Cover], walk: [T], requirements: [List<T>]) -> Bool {
  covers.all_distinct(cover => cover.requirement)
    and (every cover in covers {
      cover.requirement < requirements.size
        and is_first_at(walk, requirements[cover.requirement], cover.at)
    })
    and every requirement, path in requirements {
      not contains(walk, path) or any cover in covers { cover.requirement == requirement }
    }
}

// Returns each requirement that a walk covers, once, in the order in which they're completed.
pub fn covers(walk: [Int], requirements: [NodePath], tracker: Tracker) -> List<Cover> {
  proved require tracker.paths() == requirements
  claim are_covers(result, walk, requirements)

  var found = List<Cover>(), seen = Set<Int>()
  for last, state in tracker.states_along(walk) {
    proof completes_at(tracker, walk, last, state)
    completed = tracker.matches(state)
    for done, requirement in completed {
      invariant are_first_places(found, seen, walk, requirements)
      invariant every each, path in requirements {
        seen.has(each) or every at in 0..last + 1 - path.size { not is_at(walk, path, at) }
      }

      invariant every earlier in 0..done { seen.has(completed[earlier]) }

      if not seen.add(requirement) { continue }
      found.push(Cover { requirement, at: last + 1 - requirements[requirement].size })
    }
  }

  found
}

// Whether the covers are the requirements that have been seen, each where it first begins.
spec fn are_first_places(
  covers: [Cover],
  seen: Set<Int>,
  walk: [Int],
  requirements: [NodePath],
) -> Bool {
  covers.all_distinct(cover => cover.requirement)
    and (every cover in covers {
      cover.requirement < requirements.size
        and is_first_at(walk, requirements[cover.requirement], cover.at)
    })
    and every requirement in 0..requirements.size {
      seen.has(requirement) == any cover in covers { cover.requirement == requirement }
    }
}
