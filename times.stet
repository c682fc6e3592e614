// How long the nodes and the walks take.

part of testwalks

const longest_time = 1_000_000

// Why an entry in `times` was refused.
pub type TimeFlaw =
  | unknown_node(Text)
  | out_of_range(name: Text, time: Int)
  | conflict(name: Text, time: Int, earlier: Int)

TimeFlaw is Shown {
  fn text(self) -> Text {
    match self {
      :unknown_node(name) => "is for \"{name}\", which isn't in the graph"
      :out_of_range(name, time) =>
        "gives \"{name}\" a time of {time}, which isn't from 1 to {longest_time.with_commas()}"
      :conflict(name, time, earlier) =>
        "gives \"{name}\" a time of {time}, but it was already given {earlier}"
    }
  }
}

spec fn Options.time_at(self, name: Text) -> Int {
  @times.first_where(entry => entry.0 == name)?.1 else 1
}

spec fn Options.time_of(self, steps: [Text]) -> Int { steps.sum(name => @time_at(name)) }

spec fn Options.has_time_for(self, time: Int) -> Bool {
  if @time_limit is some(limit) { time <= limit } else { true }
}

// Whether each time is for a node and in range, and no node has two different ones.
spec fn FlowGraph.accepts_times(self, times: [(Text, Int)]) -> Bool {
  every entry in times {
    @names.has(entry.0)
      and 1 <= entry.1 <= 1_000_000
      and every other in times { other.0 != entry.0 or other.1 == entry.1 }
  }
}

fn FlowGraph.check_times(self, times: [(Text, Int)]) fails BadOptions {
  claim succeeds == @accepts_times(times)

  var given = Map<Text, Int>()
  for index, (name, time) in times {
    invariant every entry in times[..index] {
      @names.has(entry.0) and 1 <= entry.1 <= longest_time and given.get(entry.0) == entry.1
    }

    invariant every known, amount in given { times.has((known, amount)) }

    if not @names.has(name) { fail :times(index, :unknown_node(name)) }
    if not (1 <= time <= longest_time) { fail :times(index, :out_of_range(name, time)) }
    if given.get(name) is some(earlier) and earlier != time {
      fail :times(index, :conflict(name, time, earlier))
    }

    given[name] = time
  }
}

// Returns each node's time, by its number.
fn FlowGraph.node_times(self, options: Options) -> List<u32> {
  proved require @accepts_times(options.times)
  claim @are_node_times(result, options)

  var times = List.filled(@names.size, u32(1))
  for (name, time) in options.times { times[number_of(@names, name)] = u32(time) }
  times
}
