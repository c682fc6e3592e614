// Why what the engine proves by numbers holds of a plan, by names.

part of testwalks

// The names of some paths. A number that isn't a node gets an empty name.
spec fn FlowGraph.all_names(self, paths: [NodePath]) -> [Steps] {
  claim if every path in paths { @links.is_path(path) } { @spells_all(paths, result) }

  paths.map(path => path.map(node => @names.keys().get(node) else ""))
}

proof fn only_spelling(graph: FlowGraph, paths: [NodePath], a: [Steps], b: [Steps]) {
  require graph.spells_all(paths, a), graph.spells_all(paths, b)
  claim a == b
}

proof fn same_places(graph: FlowGraph, walk: [Int], steps: [Text], path: [Int], sequence: [Text]) {
  require graph.spells(walk, steps), graph.spells(path, sequence)
  claim every at in 0..walk.size + 1 { is_at(walk, path, at) == is_at(steps, sequence, at) }
}

proof fn covers_by_name(
  graph: FlowGraph,
  covers: [Cover],
  walk: [Int],
  steps: [Text],
  requirements: [NodePath],
  listed: [Steps],
) {
  require graph.spells(walk, steps), graph.spells_all(requirements, listed)
  require survey.are_covers(covers, walk, requirements)
  claim survey.are_covers(covers, steps, listed)

  prove every index in 0..listed.size {
    every at in 0..walk.size + 1 {
      is_at(walk, requirements[index], at) == is_at(steps, listed[index], at)
    }
  }
}

// Whether the course has the graph's edges, starts and finishes, and just these impossible
// sequences.
spec fn FlowGraph.is_course(self, course: Course, impossible: [Steps]) -> Bool {
  identical(course.links, @links)
    and @spells_all(course.impossible, impossible)
    and every node, name in @names.keys() {
      (course.starts.has(node) or not @starts.has(name))
        and (course.finishes.has(node) or not @finishes.has(name))
    }
}

spec fn FlowGraph.are_node_times(self, times: [u32], options: Options) -> Bool {
  times.size == @names.size
    and every node, name in @names.keys() { times[node] == options.time_at(name) }
}

proof fn same_time(graph: FlowGraph, course: Course, options: Options, walk: [Int], steps: [Text]) {
  require graph.are_node_times(course.times, options), graph.spells(walk, steps)
  claim course.total_time(walk) == options.time_of(steps)
  decreases walk.size

  if walk.size > 0 {
    same_time(graph, course, options, walk[..walk.size - 1], steps[..walk.size - 1])
  }
}

proof fn uncoverable_by_name(
  graph: FlowGraph,
  course: Course,
  impossible: [Steps],
  path: [Int],
  named: [Text],
) {
  require graph.is_course(course, impossible),
    graph.spells(path, named),
    survey.is_uncoverable(course, path)
  claim graph.is_uncoverable(named, impossible)

  prove every steps: Steps {
    if graph.allows(steps, impossible) { not contains(steps, named) }
  } by {
    allowed_by_number(graph, course, impossible, steps)
    same_places(graph, graph.numbers(steps), steps, path, named)
  }
}

proof fn allowed_by_number(graph: FlowGraph, course: Course, impossible: [Steps], steps: [Text]) {
  require graph.is_course(course, impossible), graph.allows(steps, impossible)

  spec walk = graph.numbers(steps)
  claim graph.spells(walk, steps) and course.allows(walk)

  prove every index, sequence in course.impossible { not contains(walk, sequence) } by {
    same_places(graph, walk, steps, sequence, impossible[index])
  }
}

proof fn blocked_by_name(
  graph: FlowGraph,
  course: Course,
  options: Options,
  path: [Int],
  named: [Text],
  reason: Obstacle,
) {
  require graph.is_course(course, options.impossible), graph.spells(path, named)
  require graph.are_node_times(course.times, options)
  require if reason is :too_long(needs) {
    not options.has_time_for(needs) and survey.takes_at_least(course, path, needs)
  } else {
    survey.is_uncoverable(course, path)
  }

  claim graph.is_blocked(named, reason, options)

  if reason is :too_long(needs) {
    prove every steps: Steps {
      if graph.allows(steps, options.impossible) and contains(steps, named) {
        options.time_of(steps) >= needs
      }
    } by {
      allowed_by_number(graph, course, options.impossible, steps)
      same_places(graph, graph.numbers(steps), steps, path, named)
      same_time(graph, course, options, graph.numbers(steps), steps)
    }
  } else {
    uncoverable_by_name(graph, course, options.impossible, path, named)
  }
}

proof fn needed_by_steps(plan: Plan, submitted: [Steps]) {
  require plan.reports(submitted)
  require every walk in plan.walks { walk.has_exact_covers(plan.requirements) }
  require every walk in plan.already_run { walk.has_exact_covers(plan.requirements) }
  require every index in 0..plan.walks.size { is_needed(index, plan.walks, plan.already_run) }
  claim every index in 0..plan.walks.size { plan.needs_walk(index, submitted) }
}

proof fn believed_by_steps(plan: Plan, submitted: [Steps]) {
  require plan.reports(submitted), plan.accounts_for_all()
  require every walk in plan.already_run { walk.has_exact_covers(plan.requirements) }
  require every blocked in plan.uncoverable { blocked.requirement < plan.requirements.size }
  claim plan.believes(submitted)

  prove every blocked in plan.uncoverable {
    every index, steps in submitted {
      not plan.already_run[index].lists(blocked.requirement)
        and not contains(steps, plan.requirements[blocked.requirement])
    }
  }
}

proof fn nothing_is_missed(graph: FlowGraph, plan: Plan, options: Options) {
  require graph.is_exact_list(plan.requirements, options.cover)
  require graph.rightly_gives_up(plan.uncoverable, plan.requirements, options)
  require plan.accounts_for_all(), plan.reports(options.already_run)
  require every walk in plan.walks { walk.is_truthful(plan.requirements) }
  require every walk in plan.already_run { walk.is_truthful(plan.requirements) }
  claim graph.misses_nothing(plan, options)

  prove every path in plan.requirements {
    not graph.can_cover(path, options)
      or (any walk in plan.walks { contains(walk.steps, path) })
      or any steps in options.already_run { contains(steps, path) }
  }
}
