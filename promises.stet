// The terms in which `plan` makes its promises. They're only for claims, and never run.

part of testwalks

spec fn Options.time_at(self, name: Text) -> Int {
  @times.first_where(entry => entry.0 == name)?.1 else 1
}

spec fn Options.time_of(self, steps: [Text]) -> Int { steps.sum(name => @time_at(name)) }

spec fn Options.has_time_for(self, time: Int) -> Bool {
  if @time_limit is some(limit) { time <= limit } else { true }
}

// Whether the steps follow real edges from a start, wherever they stop.
spec fn FlowGraph.is_run(self, steps: [Text]) -> Bool {
  steps.size > 0
    and @starts.has(steps[0])
    and every at in 1..steps.size { @edges.has((steps[at - 1], steps[at])) }
}

// Whether the steps follow real edges from a start to a finish.
spec fn FlowGraph.is_walk(self, steps: [Text]) -> Bool {
  @is_run(steps) and @finishes.has(steps[steps.size - 1])
}

spec fn FlowGraph.allows(self, steps: [Text], impossible: [Steps]) -> Bool {
  @is_walk(steps) and avoids(steps, impossible)
}

// Whether no allowed walk, of any length, contains the path.
spec fn FlowGraph.is_uncoverable(self, path: [Text], impossible: [Steps]) -> Bool {
  opaque
  every steps: Steps { not (@allows(steps, impossible) and contains(steps, path)) }
}

// Whether no allowed walk that contains the path takes less than some time.
spec fn FlowGraph.takes_at_least(self, path: [Text], time: Int, options: Options) -> Bool {
  opaque
  every steps: Steps {
    if @allows(steps, options.impossible) and contains(steps, path) {
      options.time_of(steps) >= time
    }
  }
}

spec fn FlowGraph.is_blocked(self, path: [Text], reason: Obstacle, options: Options) -> Bool {
  if reason is :too_long(needs) {
    not options.has_time_for(needs) and @takes_at_least(path, needs, options)
  } else {
    @is_uncoverable(path, options.impossible)
  }
}

spec fn FlowGraph.rightly_gives_up(
  self,
  uncoverable: [Uncoverable],
  requirements: [Steps],
  options: Options,
) -> Bool {
  uncoverable.all_distinct(blocked => blocked.requirement) and every blocked in uncoverable {
    blocked.requirement < requirements.size
      and @is_blocked(requirements[blocked.requirement], blocked.reason, options)
  }
}

// Whether the plan's `already_run` is just the submitted walks, in their order.
spec fn Plan.reports(self, submitted: [Steps]) -> Bool {
  @already_run.size == submitted.size
    and every index, walk in @already_run { walk.steps == submitted[index] }
}

// Whether nothing that's in a submitted walk's steps is listed as uncoverable.
spec fn Plan.believes(self, submitted: [Steps]) -> Bool {
  every blocked in @uncoverable {
    every steps in submitted { not contains(steps, @requirements[blocked.requirement]) }
  }
}

// Whether a walk lists just the requirements that are in its steps, each where it first begins.
spec fn Walk.has_exact_covers(self, requirements: [Steps]) -> Bool {
  opaque
  survey.are_covers(@covers, @steps, requirements)
}

// Whether some allowed walk that's within the time limit contains the path.
spec fn FlowGraph.can_cover(self, path: [Text], options: Options) -> Bool {
  opaque
  any steps: Steps {
    @allows(steps, options.impossible)
      and contains(steps, path)
      and options.has_time_for(options.time_of(steps))
  }
}

// Whether each path that was asked for, and that can be covered, is in a new walk or a submitted
// one.
spec fn FlowGraph.misses_nothing(self, plan: Plan, options: Options) -> Bool {
  opaque
  every path: Steps {
    if (any criterion in options.cover { @meets(criterion, path) }) and @can_cover(path, options) {
      (any walk in plan.walks { contains(walk.steps, path) })
        or any steps in options.already_run { contains(steps, path) }
    }
  }
}

// Whether a new walk has a requirement that's in no other new walk, and in no submitted one.
spec fn Plan.needs_walk(self, index: Int, submitted: [Steps]) -> Bool {
  any path in @requirements {
    (every other, walk in @walks { contains(walk.steps, path) == (other == index) })
      and every steps in submitted { not contains(steps, path) }
  }
}

// Whether each requirement is either covered or listed as uncoverable, and not both.
spec fn Plan.accounts_for_all(self) -> Bool {
  every requirement in 0..@requirements.size {
    (any_lists(@walks, requirement) or any_lists(@already_run, requirement))
      != any blocked in @uncoverable { blocked.requirement == requirement }
  }
}
