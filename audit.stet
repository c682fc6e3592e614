// What a plan promises, and the check that each plan passes before it's returned. The check is for
// the promises that rest on the building of the walks, which isn't proved. It works on the names
// that the caller gave, and takes nothing from the search on trust.

part of testwalks

// Whether the steps follow real edges from a start, wherever they stop.
spec fn FlowGraph.is_run(self, steps: [Text]) -> Bool {
  steps.size > 0
    and @starts.has(steps[0])
    and every at in 1..steps.size { @edges.has((steps[at - 1], steps[at])) }
}

// Whether the steps follow real edges from a start to a finish.
spec fn FlowGraph.is_walk(self, steps: [Text]) -> Bool {
  @is_run(steps) and @finishes.has(steps[steps.size - 1])
}

spec fn FlowGraph.allows(self, steps: [Text], impossible: [Steps]) -> Bool {
  @is_walk(steps) and avoids(steps, impossible)
}

// Whether no allowed walk, of any length, contains the path.
spec fn FlowGraph.is_uncoverable(self, path: [Text], impossible: [Steps]) -> Bool {
  opaque
  every steps: Steps { not (@allows(steps, impossible) and contains(steps, path)) }
}

// Whether no allowed walk that contains the path takes less than some time.
spec fn FlowGraph.takes_at_least(self, path: [Text], time: Int, options: Options) -> Bool {
  opaque
  every steps: Steps {
    if @allows(steps, options.impossible) and contains(steps, path) {
      options.time_of(steps) >= time
    }
  }
}

spec fn FlowGraph.is_blocked(self, path: [Text], reason: Obstacle, options: Options) -> Bool {
  if reason is :too_long(needs) {
    not options.has_time_for(needs) and @takes_at_least(path, needs, options)
  } else {
    @is_uncoverable(path, options.impossible)
  }
}

spec fn FlowGraph.rightly_gives_up(
  self,
  uncoverable: [Uncoverable],
  requirements: [Steps],
  options: Options,
) -> Bool {
  uncoverable.all_distinct(blocked => blocked.requirement) and every blocked in uncoverable {
    blocked.requirement < requirements.size
      and @is_blocked(requirements[blocked.requirement], blocked.reason, options)
  }
}

// Whether the impossible sequences are paths, the walks that were run follow real edges from a
// start and avoid those sequences, and the times and their limit make sense.
spec fn FlowGraph.accepts(self, options: Options) -> Bool {
  (every sequence in options.impossible { @is_path(sequence) })
    and every steps in options.already_run { @is_run(steps) and avoids(steps, options.impossible) }
    and @accepts_times(options.times)
    and options.has_time_for(1)
}

// Whether the plan's `already_run` is just the submitted walks, in their order.
spec fn Plan.reports(self, submitted: [Steps]) -> Bool {
  @already_run.size == submitted.size
    and every index, walk in @already_run { walk.steps == submitted[index] }
}

// Whether nothing that's in a submitted walk's steps is listed as uncoverable.
spec fn Plan.believes(self, submitted: [Steps]) -> Bool {
  every blocked in @uncoverable {
    every steps in submitted { not contains(steps, @requirements[blocked.requirement]) }
  }
}

// Whether each requirement that a walk lists is in its steps, at the place that it says.
spec fn Walk.is_truthful(self, requirements: [Steps]) -> Bool {
  every cover in @covers {
    cover.requirement < requirements.size
      and is_at(@steps, requirements[cover.requirement], cover.at)
  }
}

// Whether a walk lists just the requirements that are in its steps, each where it first begins.
spec fn Walk.has_exact_covers(self, requirements: [Steps]) -> Bool {
  opaque
  survey.are_covers(@covers, @steps, requirements)
}

// Whether some allowed walk that's within the time limit contains the path.
spec fn FlowGraph.can_cover(self, path: [Text], options: Options) -> Bool {
  opaque
  any steps: Steps {
    @allows(steps, options.impossible)
      and contains(steps, path)
      and options.has_time_for(options.time_of(steps))
  }
}

// Whether each path that was asked for, and that can be covered, is in a new walk or a submitted
// one.
spec fn FlowGraph.misses_nothing(self, plan: Plan, options: Options) -> Bool {
  opaque
  every path: Steps {
    if (any criterion in options.cover { @meets(criterion, path) }) and @can_cover(path, options) {
      (any walk in plan.walks { contains(walk.steps, path) })
        or any steps in options.already_run { contains(steps, path) }
    }
  }
}

// Whether a new walk has a requirement that's in no other new walk, and in no submitted one.
spec fn Plan.needs_walk(self, index: Int, submitted: [Steps]) -> Bool {
  any path in @requirements {
    (every other, walk in @walks { contains(walk.steps, path) == (other == index) })
      and every steps in submitted { not contains(steps, path) }
  }
}

// Whether each requirement is either covered or listed as uncoverable, and not both.
spec fn Plan.accounts_for_all(self) -> Bool {
  every requirement in 0..@requirements.size {
    (any_lists(@walks, requirement) or any_lists(@already_run, requirement))
      != any blocked in @uncoverable { blocked.requirement == requirement }
  }
}

fn FlowGraph.passes_audit(self, plan: Plan, options: Options) -> Bool {
  claim result
    == ((every walk in plan.walks {
      @is_walk(walk.steps) and avoids(walk.steps, options.impossible)
    })
      and (every walk in plan.walks { options.has_time_for(walk.time) })
      and (every walk in plan.walks { walk.is_truthful(plan.requirements) })
      and (every walk in plan.already_run { walk.is_truthful(plan.requirements) })
      and plan.accounts_for_all())

  banned = Bans.new(options.impossible)
  plan.walks.all(walk => @flaw_in_run(walk.steps, banned) is none)
    and plan.walks.all(walk => @finishes.has(walk.steps[walk.steps.size - 1]))
    and not plan.walks.any(walk => options.time_limit is some(limit) and walk.time > limit)
    and plan.walks.all(walk => covers_are_real(walk, plan.requirements))
    and plan.already_run.all(walk => covers_are_real(walk, plan.requirements))
    and is_fully_accounted(plan)
}

fn covers_are_real(walk: Walk, requirements: [Steps]) -> Bool {
  claim result == walk.is_truthful(requirements)

  walk.covers.all(cover => {
    path = requirements.get(cover.requirement) else return false
    walk.steps.slice(cover.at, cover.at + path.size) is some(found) and found == path
  })
}

fn is_fully_accounted(plan: Plan) -> Bool {
  claim result == plan.accounts_for_all()

  by_new = covered_by(plan.walks)
  by_old = covered_by(plan.already_run)
  blocked = Set.of(plan.uncoverable.map(each => each.requirement))
  for requirement in 0..plan.requirements.size {
    if (by_new.has(requirement) or by_old.has(requirement)) == blocked.has(requirement) {
      return false
    }
  }

  true
}
