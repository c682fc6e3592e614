// Assembles a plan. It numbers the options, asks the engine, and gives names to what comes back.

part of testwalks

// Returns a plan that may have spare walks.
fn FlowGraph.draft(self, options: Options) -> Plan {
  proved require @accepts_times(options.times)
  claim if fails { options.search_limit is not none }
  claim if succeeds { @is_exact_list(result.requirements, options.cover) }
  claim if succeeds { result.reports(options.already_run) }
  claim if succeeds {
    @rightly_gives_up(result.uncoverable, result.requirements, options)
  }

  claim if succeeds {
    (every walk in result.walks { walk.has_exact_covers(result.requirements) })
      and every walk in result.already_run { walk.has_exact_covers(result.requirements) }
  }

  claim if succeeds {
    (every walk in result.walks { walk.time == options.time_of(walk.steps) })
      and every walk in result.already_run { walk.time == options.time_of(walk.steps) }
  }

  course = @course(options)
  requirements = @requirements(options)
  tracker = Tracker.new(course, requirements)

  // The real names are made last, so that they take no memory while the walks are being built.
  names: ProofOnly<List<Steps>> = proof_only(@all_names(requirements))
  asked: ProofOnly<Options> = proof_only(options)
  already_run = options.already_run.map(
    steps => @described(@numbered(steps), course, requirements, names, tracker, asked)
  )
  var is_open = List.filled(requirements.size, true)
  for walk in already_run {
    for cover in walk.covers { is_open[cover.requirement] = false }
  }

  uncoverable = @uncoverable(course, requirements, names, tracker, is_open, options)
  for blocked in uncoverable { is_open[blocked.requirement] = false }

  goals = survey.goals(requirements, is_open, tracker)
  walks = building.walks(course, goals, options.time_limit)
    .map(path => @described(path, course, requirements, names, tracker, asked))

  listed = @listed(requirements, proof_only(options.cover))
  proof only_spelling(self, requirements, listed, names)
  Plan { requirements: listed, walks, already_run, uncoverable }
}

fn FlowGraph.course(self, options: Options) -> Course {
  proved require @accepts_times(options.times)
  claim @is_course(result, options.impossible) and @are_node_times(result.times, options)

  Course {
    links: @links,
    starts: @numbered(@starts.keys()),
    finishes: Set.of(@numbered(@finishes.keys())),
    impossible: options.impossible.map(sequence => @numbered(sequence)),
    times: @node_times(options),
  }
}

// Returns each node's time, by its number.
fn FlowGraph.node_times(self, options: Options) -> List<u32> {
  proved require @accepts_times(options.times)
  claim @are_node_times(result, options)

  var times = List.filled(@names.size, u32(1))
  for (name, time) in options.times { times[number_of(@names, name)] = u32(time) }
  times
}

// `is_open` is false for the requirements that a submitted walk covers. Those are never listed,
// even if the walk was over the time limit, or stopped where it could no longer have finished.
fn FlowGraph.uncoverable(
  self,
  course: Course,
  requirements: [NodePath],
  listed: ProofOnly<List<Steps>>,
  tracker: Tracker,
  is_open: [Bool],
  options: Options,
) -> List<Uncoverable> {
  proved require @spells_all(requirements, listed) and @is_course(course, options.impossible)
  proved require tracker.tracks(course, requirements) and @are_node_times(course.times, options)
  claim @rightly_gives_up(result, listed, options)

  var obstacles = survey.obstacles(course, requirements, tracker)
  if options.time_limit is some(limit) {
    for requirement, least in survey.least_times(course, requirements, tracker) {
      if least is some(needs) and needs > limit { obstacles[requirement] = :too_long(needs) }
    }
  }

  var found = List<Uncoverable>()
  for requirement, obstacle in obstacles {
    invariant every blocked in found { blocked.requirement < requirement }

    if not is_open[requirement] { continue }
    reason = obstacle else continue
    proof blocked_by_name(
      self,
      course,
      options,
      requirements[requirement],
      listed[requirement],
      reason,
    )
    found.push(Uncoverable { requirement, reason })
  }

  found
}

// `listed` is the requirements by name.
fn FlowGraph.described(
  self,
  walk: [Int],
  course: Course,
  requirements: [NodePath],
  listed: ProofOnly<List<Steps>>,
  tracker: Tracker,
  options: ProofOnly<Options>,
) -> Walk {
  proved require @spells_all(requirements, listed) and tracker.paths() == requirements
  proved require @are_node_times(course.times, options)
  claim @spells(walk, result.steps) and result.has_exact_covers(listed)
  claim result.time == options.time_of(result.steps)

  steps = @named(walk)
  covers = survey.covers(walk, requirements, tracker)
  proof covers_by_name(self, covers, walk, steps, requirements, listed)
  Walk { steps, covers, time: course.time_of(walk) }
}
