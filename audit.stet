// The check that each plan passes before it's returned. It's for the promises that rest on the
// building of the walks, which isn't proved. It works on the names that the caller gave, and takes
// nothing from the search on trust.

part of testwalks

fn FlowGraph.passes_audit(self, plan: Plan, options: Options) -> Bool {
  claim result
    == ((every walk in plan.walks {
      @is_walk(walk.steps) and avoids(walk.steps, options.impossible)
    })
      and (every walk in plan.walks { options.has_time_for(walk.time) })
      and (every walk in plan.walks { walk.is_truthful(plan.requirements) })
      and (every walk in plan.already_run { walk.is_truthful(plan.requirements) })
      and plan.accounts_for_all())

  banned = Bans.new(options.impossible)
  plan.walks.all(walk => @flaw_in_run(walk.steps, banned) is none)
    and plan.walks.all(walk => @finishes.has(walk.steps[walk.steps.size - 1]))
    and not plan.walks.any(walk => options.time_limit is some(limit) and walk.time > limit)
    and plan.walks.all(walk => covers_are_real(walk, plan.requirements))
    and plan.already_run.all(walk => covers_are_real(walk, plan.requirements))
    and is_fully_accounted(plan)
}

// Whether each requirement that a walk lists is in its steps, at the place that it says.
spec fn Walk.is_truthful(self, requirements: [Steps]) -> Bool {
  every cover in @covers {
    cover.requirement < requirements.size
      and is_at(@steps, requirements[cover.requirement], cover.at)
  }
}

fn covers_are_real(walk: Walk, requirements: [Steps]) -> Bool {
  claim result == walk.is_truthful(requirements)

  walk.covers.all(cover => {
    path = requirements.get(cover.requirement) else return false
    walk.steps.slice(cover.at, cover.at + path.size) is some(found) and found == path
  })
}

fn is_fully_accounted(plan: Plan) -> Bool {
  claim result == plan.accounts_for_all()

  by_new = covered_by(plan.walks)
  by_old = covered_by(plan.already_run)
  blocked = Set.of(plan.uncoverable.map(each => each.requirement))
  for requirement in 0..plan.requirements.size {
    if (by_new.has(requirement) or by_old.has(requirement)) == blocked.has(requirement) {
      return false
    }
  }

  true
}
