// Asking for a plan, and what comes back.

part of testwalks

pub data Options {
  cover: List<Criterion> = [:edges, :edge_pairs, :prime_paths],

  // Runs of consecutive nodes that no walk may contain.
  impossible: List<Steps> = [],

  // Walks whose requirements need no new walk. Each begins at a start, and may end at any node.
  already_run: List<Steps> = [],

  // How many loop-free paths the search for prime paths may try.
  search_limit: Size? = none,

  // How long a visit to each node takes, from 1 to 1,000,000 in any unit. Other nodes take 1.
  times: List<(Text, Int)> = [],

  // The longest time that a new walk may take, from 1 up.
  time_limit: Int? = none,
}

// Its other fields refer to a requirement by its index in `requirements`.
pub data Plan {
  requirements: List<Steps>,
  walks: List<Walk>,        // The new walks.
  already_run: List<Walk>,  // The walks that were submitted, in the same order.
  uncoverable: List<Uncoverable>,
}

// `covers` has every requirement that's in the walk, even if other walks have it too. `time` is the
// sum of its steps' times.
pub data Walk { steps: Steps, covers: List<Cover>, time: Int }

pub type Cover = survey.Cover

pub data Uncoverable { requirement: Size, reason: Obstacle }

pub type Obstacle = survey.Obstacle

// Something in the Options was refused. `index` is its position in its list.
pub type BadOptions =
  | impossible(index: Size, flaw: Flaw)
  | already_run(index: Size, flaw: Flaw)
  | times(index: Size, flaw: TimeFlaw)
  | time_limit(Int)

pub type Flaw =
  | empty
  | unknown_node(Text)
  | no_edge(Text, Text)
  | not_from_a_start
  | has_impossible(Steps)

BadOptions is Shown {
  fn text(self) -> Text {
    match self {
      :impossible(index, flaw) => "impossible[{index}] {flaw}"
      :already_run(index, flaw) => "already_run[{index}] {flaw}"
      :times(index, flaw) => "times[{index}] {flaw}"
      :time_limit(limit) => "time_limit is {limit}, which is below 1"
    }
  }
}

Flaw is Shown {
  fn text(self) -> Text {
    match self {
      :empty => "is empty"
      :unknown_node(name) => "has \"{name}\", which isn't in the graph"
      :no_edge(from, to) => "goes from \"{from}\" to \"{to}\", which isn't an edge"
      :not_from_a_start => "doesn't begin at a start"
      :has_impossible(sequence) => "has the impossible sequence {sequence.join(" > ")}"
    }
  }
}

// Returns walks that cover every requirement that can be covered, and lists the rest.
pub fn FlowGraph.plan(self, options: Options = Options {}) -> Plan fails BadOptions | TooManyPaths {
  claim (fails BadOptions) == not @accepts(options)
  claim if fails TooManyPaths(_) { options.search_limit is not none }
  claim if succeeds {
    every walk in result.walks {
      @is_walk(walk.steps) and avoids(walk.steps, options.impossible)
    }
  }

  claim if succeeds {
    every walk in result.walks + result.already_run { walk.is_truthful(result.requirements) }
  }

  claim if succeeds {
    every walk in result.walks + result.already_run { walk.has_exact_covers(result.requirements) }
  }

  claim if succeeds {
    every walk in result.walks + result.already_run { walk.time == options.time_of(walk.steps) }
  }

  claim if succeeds {
    every walk in result.walks { options.has_time_for(options.time_of(walk.steps)) }
  }

  claim if succeeds { @is_exact_list(result.requirements, options.cover) }
  claim if succeeds { result.reports(options.already_run) }
  claim if succeeds {
    @rightly_gives_up(result.uncoverable, result.requirements, options)
  }

  claim if succeeds { result.accounts_for_all() }
  claim if succeeds {
    every index in 0..result.walks.size { is_needed(index, result.walks, result.already_run) }
  }

  // A tester who runs the plan misses nothing that an allowed walk within their time limit could
  // have exercised.
  claim if succeeds { @misses_nothing(result, options) }

  // Dropping a walk would lose coverage, going by the walks' steps and not by their `covers`.
  claim if succeeds {
    every index in 0..result.walks.size { result.needs_walk(index, options.already_run) }
  }

  // A tester is never told that something they've already done can't be done.
  claim if succeeds { result.believes(options.already_run) }

  @check_options(options)
  var plan = @draft(options)
  plan.walks = without_spares(plan.walks, plan.already_run)
  if not @passes_audit(plan, options) { panic("the plan failed its audit") }
  proof needed_by_steps(plan, options.already_run)
  proof nothing_is_missed(self, plan, options)
  proof believed_by_steps(plan, options.already_run)
  plan
}

// Returns a plan that may have spare walks.
fn FlowGraph.draft(self, options: Options) -> Plan {
  proved require @accepts_times(options.times)
  claim if fails { options.search_limit is not none }
  claim if succeeds { @is_exact_list(result.requirements, options.cover) }
  claim if succeeds { result.reports(options.already_run) }
  claim if succeeds {
    @rightly_gives_up(result.uncoverable, result.requirements, options)
  }

  claim if succeeds {
    (every walk in result.walks { walk.has_exact_covers(result.requirements) })
      and every walk in result.already_run { walk.has_exact_covers(result.requirements) }
  }

  claim if succeeds {
    (every walk in result.walks { walk.time == options.time_of(walk.steps) })
      and every walk in result.already_run { walk.time == options.time_of(walk.steps) }
  }

  course = @course(options)
  requirements = @requirements(options)
  tracker = Tracker.new(course, requirements)

  // The real names are made last, so that they take no memory while the walks are being built.
  names: ProofOnly<List<Steps>> = proof_only(@all_names(requirements))
  asked: ProofOnly<Options> = proof_only(options)
  already_run = options.already_run.map(
    steps => @described(@numbered(steps), course, requirements, names, tracker, asked)
  )
  var is_open = List.filled(requirements.size, true)
  for walk in already_run {
    for cover in walk.covers { is_open[cover.requirement] = false }
  }

  uncoverable = @uncoverable(course, requirements, names, tracker, is_open, options)
  for blocked in uncoverable { is_open[blocked.requirement] = false }

  goals = survey.goals(requirements, is_open, tracker)
  walks = building.walks(course, goals, options.time_limit)
    .map(path => @described(path, course, requirements, names, tracker, asked))

  listed = @listed(requirements, proof_only(options.cover))
  proof only_spelling(self, requirements, listed, names)
  Plan { requirements: listed, walks, already_run, uncoverable }
}

fn FlowGraph.check_options(self, options: Options) fails BadOptions {
  claim succeeds == @accepts(options)

  // A sequence that leaves the edges would rule nothing out. Its author either misspelled it or
  // meant "at any time after", and would be given the very walks that they didn't want.
  for index, sequence in options.impossible {
    if @flaw_in_path(sequence) is some(flaw) { fail :impossible(index, flaw) }
  }

  // If a walk that was run goes where the map says it can't, then one of them is wrong, and we
  // can't tell which. Counting it could hide a requirement that was never tested.
  banned = Bans.new(options.impossible)
  for index, steps in options.already_run {
    if @flaw_in_run(steps, banned) is some(flaw) { fail :already_run(index, flaw) }
  }

  @check_times(options.times)
  if options.time_limit is some(limit) and limit < 1 { fail :time_limit(limit) }
}

fn FlowGraph.flaw_in_run(self, steps: [Text], banned: Bans) -> Flaw? {
  claim (result is none) == (@is_run(steps) and avoids(steps, banned.listed))

  if @flaw_in_path(steps) is some(flaw) { return flaw }
  if not @starts.has(steps[0]) { return :not_from_a_start }
  :has_impossible(try banned.find_in(steps))
}

fn FlowGraph.flaw_in_path(self, steps: [Text]) -> Flaw? {
  claim (result is none) == @is_path(steps)

  if steps.is_empty() { return :empty }
  if steps.first_where(name => not @names.has(name)) is some(name) { return :unknown_node(name) }
  for at in 1..steps.size {
    if not @edges.has((steps[at - 1], steps[at])) { return :no_edge(steps[at - 1], steps[at]) }
  }

  none
}

fn FlowGraph.course(self, options: Options) -> Course {
  proved require @accepts_times(options.times)
  claim @is_course(result, options.impossible) and @are_node_times(result.times, options)

  Course {
    links: @links,
    starts: @numbered(@starts.keys()),
    finishes: Set.of(@numbered(@finishes.keys())),
    impossible: options.impossible.map(sequence => @numbered(sequence)),
    times: @node_times(options),
  }
}

// `is_open` is false for the requirements that a submitted walk covers. Those are never listed,
// even if the walk was over the time limit, or stopped where it could no longer have finished.
fn FlowGraph.uncoverable(
  self,
  course: Course,
  requirements: [NodePath],
  listed: ProofOnly<List<Steps>>,
  tracker: Tracker,
  is_open: [Bool],
  options: Options,
) -> List<Uncoverable> {
  proved require @spells_all(requirements, listed) and @is_course(course, options.impossible)
  proved require tracker.tracks(course, requirements) and @are_node_times(course.times, options)
  claim @rightly_gives_up(result, listed, options)

  var obstacles = survey.obstacles(course, requirements, tracker)
  if options.time_limit is some(limit) {
    for requirement, least in survey.least_times(course, requirements, tracker) {
      if least is some(needs) and needs > limit { obstacles[requirement] = :too_long(needs) }
    }
  }

  var found = List<Uncoverable>()
  for requirement, obstacle in obstacles {
    invariant every blocked in found { blocked.requirement < requirement }

    if not is_open[requirement] { continue }
    reason = obstacle else continue
    proof blocked_by_name(
      self,
      course,
      options,
      requirements[requirement],
      listed[requirement],
      reason,
    )
    found.push(Uncoverable { requirement, reason })
  }

  found
}

// `listed` is the requirements by name.
fn FlowGraph.described(
  self,
  walk: [Int],
  course: Course,
  requirements: [NodePath],
  listed: ProofOnly<List<Steps>>,
  tracker: Tracker,
  options: ProofOnly<Options>,
) -> Walk {
  proved require @spells_all(requirements, listed) and tracker.paths() == requirements
  proved require @are_node_times(course.times, options)
  claim @spells(walk, result.steps) and result.has_exact_covers(listed)
  claim result.time == options.time_of(result.steps)

  steps = @named(walk)
  covers = survey.covers(walk, requirements, tracker)
  proof covers_by_name(self, covers, walk, steps, requirements, listed)
  Walk { steps, covers, time: course.time_of(walk) }
}
