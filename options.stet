// What a caller can ask of a plan, and which options are refused.

part of testwalks

pub data Options {
  cover: List<Criterion> = [:edges, :edge_pairs, :prime_paths],

  // Runs of consecutive nodes that no walk may contain.
  impossible: List<Steps> = [],

  // Walks whose requirements need no new walk. Each begins at a start, and may end at any node.
  already_run: List<Steps> = [],

  // How many loop-free paths the search for prime paths may try.
  search_limit: Size? = none,

  // How long a visit to each node takes, from 1 to 1,000,000 in any unit. Other nodes take 1.
  times: List<(Text, Int)> = [],

  // The longest time that a new walk may take, from 1 up.
  time_limit: Int? = none,
}

const longest_time = 1_000_000

// Something in the Options was refused. `index` is its position in its list.
pub type BadOptions =
  | impossible(index: Size, flaw: Flaw)
  | already_run(index: Size, flaw: Flaw)
  | times(index: Size, flaw: TimeFlaw)
  | time_limit(Int)

// Why an impossible sequence or a submitted walk was refused.
pub type Flaw =
  | empty
  | unknown_node(Text)
  | no_edge(Text, Text)
  | not_from_a_start
  | has_impossible(Steps)

// Why an entry in `times` was refused.
pub type TimeFlaw =
  | unknown_node(Text)
  | out_of_range(name: Text, time: Int)
  | conflict(name: Text, time: Int, earlier: Int)

BadOptions is Shown {
  fn text(self) -> Text {
    match self {
      :impossible(index, flaw) => "impossible[{index}] {flaw}"
      :already_run(index, flaw) => "already_run[{index}] {flaw}"
      :times(index, flaw) => "times[{index}] {flaw}"
      :time_limit(limit) => "time_limit is {limit}, which is below 1"
    }
  }
}

Flaw is Shown {
  fn text(self) -> Text {
    match self {
      :empty => "is empty"
      :unknown_node(name) => "has \"{name}\", which isn't in the graph"
      :no_edge(from, to) => "goes from \"{from}\" to \"{to}\", which isn't an edge"
      :not_from_a_start => "doesn't begin at a start"
      :has_impossible(sequence) => "has the impossible sequence {sequence.join(" > ")}"
    }
  }
}

TimeFlaw is Shown {
  fn text(self) -> Text {
    match self {
      :unknown_node(name) => "is for \"{name}\", which isn't in the graph"
      :out_of_range(name, time) =>
        "gives \"{name}\" a time of {time}, which isn't from 1 to {longest_time.with_commas()}"
      :conflict(name, time, earlier) =>
        "gives \"{name}\" a time of {time}, but it was already given {earlier}"
    }
  }
}

// Whether the impossible sequences are paths, the walks that were run follow real edges from a
// start and avoid those sequences, and the times and their limit make sense.
spec fn FlowGraph.accepts(self, options: Options) -> Bool {
  (every sequence in options.impossible { @is_path(sequence) })
    and every steps in options.already_run { @is_run(steps) and avoids(steps, options.impossible) }
    and @accepts_times(options.times)
    and options.has_time_for(1)
}

// Whether each time is for a node and in range, and no node has two different ones.
spec fn FlowGraph.accepts_times(self, times: [(Text, Int)]) -> Bool {
  every entry in times {
    @names.has(entry.0)
      and 1 <= entry.1 <= 1_000_000
      and every other in times { other.0 != entry.0 or other.1 == entry.1 }
  }
}

fn FlowGraph.check_options(self, options: Options) fails BadOptions {
  claim succeeds == @accepts(options)

  // A sequence that leaves the edges would rule nothing out. Its author either misspelled it or
  // meant "at any time after", and would be given the very walks that they didn't want.
  for index, sequence in options.impossible {
    if @flaw_in_path(sequence) is some(flaw) { fail :impossible(index, flaw) }
  }

  // If a walk that was run goes where the map says it can't, then one of them is wrong, and we
  // can't tell which. Counting it could hide a requirement that was never tested.
  banned = Bans.new(options.impossible)
  for index, steps in options.already_run {
    if @flaw_in_run(steps, banned) is some(flaw) { fail :already_run(index, flaw) }
  }

  @check_times(options.times)
  if options.time_limit is some(limit) and limit < 1 { fail :time_limit(limit) }
}

fn FlowGraph.flaw_in_run(self, steps: [Text], banned: Bans) -> Flaw? {
  claim (result is none) == (@is_run(steps) and avoids(steps, banned.listed))

  if @flaw_in_path(steps) is some(flaw) { return flaw }
  if not @starts.has(steps[0]) { return :not_from_a_start }
  :has_impossible(try banned.find_in(steps))
}

fn FlowGraph.flaw_in_path(self, steps: [Text]) -> Flaw? {
  claim (result is none) == @is_path(steps)

  if steps.is_empty() { return :empty }
  if steps.first_where(name => not @names.has(name)) is some(name) { return :unknown_node(name) }
  for at in 1..steps.size {
    if not @edges.has((steps[at - 1], steps[at])) { return :no_edge(steps[at - 1], steps[at]) }
  }

  none
}

fn FlowGraph.check_times(self, times: [(Text, Int)]) fails BadOptions {
  claim succeeds == @accepts_times(times)

  var given = Map<Text, Int>()
  for index, (name, time) in times {
    invariant every entry in times[..index] {
      @names.has(entry.0) and 1 <= entry.1 <= longest_time and given.get(entry.0) == entry.1
    }

    invariant every known, amount in given { times.has((known, amount)) }

    if not @names.has(name) { fail :times(index, :unknown_node(name)) }
    if not (1 <= time <= longest_time) { fail :times(index, :out_of_range(name, time)) }
    if given.get(name) is some(earlier) and earlier != time {
      fail :times(index, :conflict(name, time, earlier))
    }

    given[name] = time
  }
}
