// Finds the nearest goal that there's still time for, again and again, while the goals run out.
//
// Like the compass, this keeps lower bounds from one search to the next, so as not to keep crossing
// what's been covered. But the compass would go round a quick loop a million times before it tried
// a slow node. Each search here is an A* between forks, whose work doesn't grow with the times.
//
// The nearest goal can be costly to find even with exact bounds, if many nearer ones are too slow.
// So the scout has only so much patience, and then settles for a goal that's near.

part move_table, bounds

import graph { Graph, Network }
import ./forks { Forks }

// This stands for there being no route. No walk that fits in memory could take as long.
const no_route = 1 << 61

// Patience is counted in the forks that a search looks at in vain. Each route earns some, and the
// easy ones save it up for the hard ones.
const patience_per_route = 10
const least_patience = 64
const endless_patience = Int.max_value()

pub type Scout {
  times: List<u32>,
  to_end: List<Int>,
  after: List<u32>,  // The fork that each state leads to.
  moves: MoveTable,
  ways_in: Network,           // The moves backwards, by the same numbers.
  signposts: List<Signpost>,  // One for each of the table's forks.
  patience: Int = 0,
  waste: Int = 0,  // How many forks have been looked at in vain since the last refresh.
}

// What's known of a fork. The bounds count from when a walk arrives at it.
type Signpost {
  nearest: Nearest,
  via_goal: Int,  // No walk ends sooner than this, if it passes a goal on its way.

  // When the search that's under way gets here, from which fork, by which move, and in how many.
  arrival: Int = no_route,
  previous: u32 = 0,
  move: u32 = 0,
  depth: u32 = 0,
}

// `time_to_end` gives the least time in which a walk can end, from when it arrives at a state.
pub fn Scout.new(moves: Graph, times: [u32], time_to_end: fn(Int) -> Int?) -> Scout {
  forks = Forks.new(moves, _ => false)
  to_end = List.filled_by(times.size, state => time_to_end(state) else no_route)
  table = MoveTable.new(forks, times, state => to_end[state] < no_route)
  ways_in = table.reversed()
  signposts = first_signposts(table, to_end)
  Scout { times, to_end, after: forks.after, moves: table, ways_in, signposts }
}

// Until the scout learns better, any state that a fork's moves go through may be a goal.
fn first_signposts(moves: MoveTable, to_end: [Int]) -> List<Signpost> {
  var soonest = List.filled(moves.fork_count(), no_route)

  // A half comes after the fork that it was split from, so going backwards does it first.
  for fork in reverse 0..moves.fork_count() {
    for move in moves.from(fork) {
      by_move = if move.is_to_half() { soonest[move.fork] } else { to_end[move.state] }
      soonest[fork] = min(soonest[fork], by_move)
    }
  }

  soonest.map(time => Signpost { nearest: Nearest.here(time), via_goal: time })
}

// Returns a route to a goal, with both of its ends, that lets the walk end within `budget` of its
// arrival at `from`. It's a quickest one while the scout's patience lasts, and is only none if
// there is no such route. A state that has once failed `is_goal` mustn't pass it later.
pub fn Scout.route(edit self, from: Int, budget: Int, is_goal: fn(Int) -> Bool) -> List<Int>? {
  require budget < no_route

  if @to_end[from] > budget { return none }
  if is_goal(from) { return [from] }
  if @waste > @refresh_cost() { @refresh_bounds(is_goal) }

  @patience = max(@patience + patience_per_route, least_patience)
  waste_before = @waste
  var outcome = @search(from, budget, :nearest, @patience, is_goal)
  @patience -= @waste - waste_before
  if outcome is :gave_up {
    outcome = @search(from, budget, :near, @refresh_cost(), is_goal)
  }

  if outcome is :gave_up {
    // With exact bounds, this meets no dead end, and knows at once if there's no goal.
    @refresh_bounds(is_goal)
    outcome = @search(from, budget, :near, endless_patience, is_goal)
  }

  :found(route) = take outcome else return none
  route
}

type Aim = nearest | near

type Outcome = found(List<Int>) | no_goal | gave_up

// Guesses when a search that gets to this fork can get to a goal that there's time for.
fn Signpost.estimate(self, aim: Aim, budget: Int) -> Int {
  is_nearest_in_time = @arrival + @nearest.to_end <= budget
  match aim {
    :nearest => @arrival + @nearest.to_goal + if is_nearest_in_time { 0 } else { 1 }

    // Counting what's still ahead twice makes a search press on, and not go back for better leads.
    :near => @arrival + 2 * if is_nearest_in_time { @nearest.to_goal } else { @via_goal }
  }
}

data Lead { estimate: Int, arrival: Int, fork: u32, order: u32 }

// The newest lead wins a tie, so that a search goes straight down to one of many equal goals.
fn is_better(a: Lead, b: Lead) -> Bool {
  a.estimate < b.estimate or (a.estimate == b.estimate and a.order > b.order)
}

// Gives up once it has looked at more than `most_waste` forks in vain.
fn Scout.search(
  edit self,
  from: Int,
  budget: Int,
  aim: Aim,
  most_waste: Int,
  is_goal: fn(Int) -> Bool,
) -> Outcome {
  start = @after[from]
  if @times[from] + @signposts[start].via_goal > budget { return :no_goal }
  var leads = Heap<Lead>(), met: List<u32> = [start], explored = List<u32>()
  var outcome = Outcome.no_goal, last = start
  @signposts[start].arrival = @times[from]
  @signposts[start].depth = 0
  leads.push(Lead { estimate: 0, arrival: @times[from], fork: start, order: 0 }, is_better)
  while leads.pop(is_better) is some(lead) {
    if lead.arrival > @signposts[lead.fork].arrival { continue }
    depth = @signposts[lead.fork].depth
    if @goal_at(lead.fork, budget - lead.arrival, is_goal) is some(goal) {
      last = lead.fork
      outcome = :found(@retrace(from, last, goal))
      break
    }

    if explored.size - depth > most_waste {
      outcome = :gave_up
      break
    }

    explored.push(lead.fork)
    for number in @moves.first[lead.fork]..@moves.first[lead.fork + 1] {
      Move { fork, time, .. } = @moves.all[number]
      arrival = lead.arrival + time
      edit signpost = @signposts[fork]
      if arrival >= signpost.arrival or arrival + signpost.via_goal > budget { continue }
      signpost = Signpost {
        ..signpost,
        arrival,
        previous: lead.fork,
        move: u32(number),
        depth: depth + 1,
      }

      estimate = signpost.estimate(aim, budget)
      leads.push(Lead { estimate, arrival, fork, order: u32(met.size) }, is_better)
      met.push(fork)
    }
  }

  match outcome {
    :found(_) => @learn_from_route(explored, last)
    :no_goal => @learn_from_failure(explored, budget)
    :gave_up => {}
  }

  for fork in met { @signposts[fork].arrival = no_route }
  @waste += explored.size - @signposts[last].depth
  outcome
}

// Returns one of a fork's goals, if a walk can end within `budget` of its arrival there.
fn Scout.goal_at(edit self, fork: Int, budget: Int, is_goal: fn(Int) -> Bool) -> Int? {
  for number in reverse @moves.first[fork]..@moves.first[fork + 1] {
    edit move = @moves.all[number]
    move.may_be_goal = move.may_be_goal and is_goal(move.state)
    if move.may_be_goal and @to_end[move.state] <= budget { return Int(move.state) }
  }

  none
}

// Returns the states from `from`, through the fork `last`, to the goal.
fn Scout.retrace(self, from: Int, last: u32, goal: Int) -> List<Int> {
  var route: List<Int> = [goal], at = last
  while at != @after[from] {
    move = @moves.all[@signposts[at].move]
    if not move.is_to_half() { route.push(move.state) }
    at = @signposts[at].previous
  }

  route.push(from)
  route.reversed()
}
