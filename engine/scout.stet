// Finds the nearest goal that there's still time for, again and again, while the goals run out.
//
// Like the compass, this keeps lower bounds from one search to the next, so as not to keep crossing
// what's been covered. But the compass would go round a quick loop a million times before it tried
// a slow node. Each search here is an A*, which looks at a state once, whatever the times are.

import graph { Graph }

// This stands for there being no route. No walk that fits in memory could take as long.
const no_route = 1 << 61

// A state with more moves than this has them split, so that a search needn't try them all.
const most_moves = 32

pub type Scout {
  state_count: Size,
  moves: Graph,  // Its nodes are the states, and then the halves of those that were split.
  marks: List<Mark>,
}

// What's known of a state. The bounds count from when a walk arrives at it.
type Mark {
  time: u32,
  nearest: Nearest,
  via_goal: Int,            // No walk ends sooner than this, if it passes a goal on its way.
  arrival: Int = no_route,  // When the search that's under way gets here, and from where.
  previous: u32 = 0,
}

// No goal is reached sooner than `to_goal`, and no walk that reaches one that soon ends sooner than
// `to_end`. The second lets a search pass over a hub's pages that are all near, but too slow.
data Nearest { to_goal: Int, to_end: Int }

Nearest is Ordered

fn Mark.new(time: u32, to_end: Int) -> Mark {
  to_goal = if to_end == no_route { no_route } else { 0 }
  Mark { time, nearest: Nearest { to_goal, to_end }, via_goal: to_end }
}

// `time_to_end` gives the least time in which a walk can end, from when it arrives at a state.
pub fn Scout.new(moves: Graph, times: [u32], time_to_end: fn(Int) -> Int?) -> Scout {
  var marks =
    List.filled_by(times.size, state => Mark.new(times[state], time_to_end(state) else no_route))
  split = with_few_moves(moves)
  marks.grow_to(split.node_count, Mark.new(0, 0))
  Scout { state_count: times.size, moves: split, marks }
}

fn with_few_moves(moves: Graph) -> Graph {
  var split = Graph.new(), halves = List<List<u32>>()
  while split.node_count < moves.node_count + halves.size {
    at = split.node_count
    row = if at < moves.node_count {
      copy moves.successors(at)
    } else {
      replace(edit halves[at - moves.node_count], [])
    }

    if row.size <= most_moves {
      for to in row { split.add(to) }
    } else {
      for half in row.chunks(row.size.ceil_div(2)) {
        split.add(moves.node_count + halves.size)
        halves.push(half)
      }
    }

    split.end_node()
  }

  split
}

data Lead { state: Int, arrival: Int, estimate: Int, order: Int }

// The newest lead wins a tie, so that a search goes straight down to one of many equal goals.
fn is_better(a: Lead, b: Lead) -> Bool {
  a.estimate < b.estimate or (a.estimate == b.estimate and a.order > b.order)
}

// Returns a quickest route to a goal, with both of its ends, of those that let the walk end within
// `budget` of its arrival at `from`. A state that has once failed `is_goal` mustn't pass it later.
pub fn Scout.route(edit self, from: Int, budget: Int, is_goal: fn(Int) -> Bool) -> List<Int>? {
  require budget < no_route

  var leads = Heap<Lead>(), met: List<Int> = [from], left = List<Int>()
  var goal: Int? = none, nearest = no_route  // No goal is nearer, even one that's out of time.
  @marks[from].arrival = 0
  if @marks[from].via_goal <= budget {
    leads.push(Lead { state: from, arrival: 0, estimate: 0, order: 0 }, is_better)
  }

  while leads.pop(is_better) is some(lead) {
    if lead.arrival > @marks[lead.state].arrival { continue }
    if lead.state < @state_count and is_goal(lead.state) {
      goal = lead.state
      nearest = min(nearest, lead.arrival)
      break
    }

    left.push(lead.state)
    arrival = lead.arrival + @marks[lead.state].time
    for state in @moves.successors(lead.state) {
      edit mark = @marks[state]
      if arrival >= mark.arrival { continue }
      var estimate = arrival + mark.nearest.to_goal
      if arrival + max(mark.via_goal, mark.nearest.to_end) > budget {
        // The nearest goals this way take too long, and there may be time for none at all.
        nearest = min(nearest, estimate)
        if arrival + mark.via_goal > budget { continue }
        estimate += 1
      }

      mark.arrival = arrival
      mark.previous = u32(lead.state)
      leads.push(Lead { state, arrival, estimate, order: met.size }, is_better)
      met.push(state)
    }
  }

  for _, state in reverse left {
    @learn(state, nearest, if goal is none { budget + 1 } else { 0 })
  }

  for state in met { @marks[state].arrival = no_route }
  @retrace(from, try goal)
}

// Raises the bounds of a state that isn't a goal, given those for the state that the search began
// at. They're also at least what the best of its moves leads to.
fn Scout.learn(edit self, state: Int, to_goal: Int, via_goal: Int) {
  Mark { time, arrival, .. } = @marks[state]
  var nearest_by_moves = Nearest { to_goal: no_route, to_end: 0 }, via_goal_by_moves = no_route
  for next in @moves.successors(state) {
    Mark { nearest, .. } = @marks[next]
    onward = Nearest { to_goal: time + nearest.to_goal, to_end: time + nearest.to_end }
    nearest_by_moves = min(nearest_by_moves, onward)
    via_goal_by_moves = min(via_goal_by_moves, time + @marks[next].via_goal)
  }

  edit mark = @marks[state]
  nearest_by_search = Nearest { to_goal: to_goal - arrival, to_end: 0 }
  mark.nearest = max(mark.nearest, max(nearest_by_moves, nearest_by_search))
  mark.via_goal = max(mark.via_goal, max(via_goal_by_moves, via_goal - arrival))
}

fn Scout.retrace(self, from: Int, goal: Int) -> List<Int> {
  var route: List<Int> = [goal], at = goal
  while at != from {
    at = @marks[at].previous
    if at < @state_count { route.push(at) }
  }

  route.reversed()
}
