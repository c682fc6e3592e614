// Asking for a plan, what comes back, and what's promised of it.

part of testwalks

// Its other fields refer to a requirement by its index in `requirements`.
pub data Plan {
  requirements: List<Steps>,
  walks: List<Walk>,        // The new walks.
  already_run: List<Walk>,  // The walks that were submitted, in the same order.
  uncoverable: List<Uncoverable>,
}

// `covers` has every requirement that's in the walk, even if other walks have it too. `time` is the
// sum of its steps' times.
pub data Walk { steps: Steps, covers: List<Cover>, time: Int }

pub type Cover = survey.Cover

pub data Uncoverable { requirement: Size, reason: Obstacle }

pub type Obstacle = survey.Obstacle

// Returns walks that cover every requirement that can be covered, and lists the rest. Its claims
// are the package's promises about a plan, and promises.stet defines their terms.
pub fn FlowGraph.plan(self, options: Options = Options {}) -> Plan fails BadOptions | TooManyPaths {
  // It refuses just the options that break a rule, and only gives up if it was told when to.
  claim (fails BadOptions) == not @accepts(options)
  claim if fails TooManyPaths(_) { options.search_limit is not none }

  // The requirements are just what was asked for, and the submitted walks come back as they were.
  claim if succeeds { @is_exact_list(result.requirements, options.cover) }
  claim if succeeds { result.reports(options.already_run) }

  // Every new walk is allowed, and within the time limit.
  claim if succeeds {
    every walk in result.walks {
      @is_walk(walk.steps) and avoids(walk.steps, options.impossible)
    }
  }

  claim if succeeds {
    every walk in result.walks { options.has_time_for(options.time_of(walk.steps)) }
  }

  // Every walk, new or submitted, has the right covers and the right time.
  claim if succeeds {
    every walk in result.walks + result.already_run { walk.has_exact_covers(result.requirements) }
  }

  claim if succeeds {
    every walk in result.walks + result.already_run { walk.time == options.time_of(walk.steps) }
  }

  // Each requirement is either covered or rightly listed as uncoverable, and not both.
  claim if succeeds { result.accounts_for_all() }
  claim if succeeds {
    @rightly_gives_up(result.uncoverable, result.requirements, options)
  }

  // A tester who runs the plan misses nothing that an allowed walk within their time limit could
  // have exercised.
  claim if succeeds { @misses_nothing(result, options) }

  // Dropping a new walk would lose coverage.
  claim if succeeds {
    every index in 0..result.walks.size { result.needs_walk(index, options.already_run) }
  }

  // A tester is never told that something they've already done can't be done.
  claim if succeeds { result.believes(options.already_run) }

  @check_options(options)
  var plan = @draft(options)
  plan.walks = without_spares(plan.walks, plan.already_run)
  if not @passes_audit(plan, options) { panic("the plan failed its audit") }
  proof needed_by_steps(plan, options.already_run)
  proof nothing_is_missed(self, plan, options)
  proof believed_by_steps(plan, options.already_run)
  plan
}
