// The moves that the scout can make from each fork.
//
// A fork with many moves is split, so that a search needn't try them all. It then has just two,
// each to a new fork that has half of them, and that may be split in its turn.

part of scout

// A fork with more moves than this is split.
const most_moves = 32

// A move goes through a state to its fork, or else to one half of a fork that was split.
data Move { fork: u32, state: u32 = no_state, time: u32 = 0, may_be_goal: Bool = false }

const no_state = u32.max_value()

fn Move.is_to_half(self) -> Bool { @state == no_state }

// The maze's forks keep their numbers, and the halves come after them.
type MoveTable {
  all: List<Move> = [],
  first: List<u32> = [0],  // Where each fork's moves begin, and then where the last one's end.
}

// Leaves out the moves through a state from which no walk can end.
fn MoveTable.new(forks: Forks, times: [u32], can_end: fn(Int) -> Bool) -> MoveTable {
  var table = MoveTable {}, halves = NewHalves { next_fork: u32(forks.moves.node_count) }
  for fork in 0..forks.moves.node_count {
    states = forks.moves.successors(fork).filter(state => can_end(state))
    table.add_fork(states, forks, times, edit halves)
  }

  while halves.waiting.pop_front() is some(states) {
    table.add_fork(states, forks, times, edit halves)
  }

  table
}

fn MoveTable.add_fork(
  edit self,
  states: [u32],
  forks: Forks,
  times: [u32],
  edit halves: NewHalves,
) {
  if states.size <= most_moves {
    for state in states {
      @all.push(Move { fork: forks.after[state], state, time: times[state], may_be_goal: true })
    }
  } else {
    for half in states.chunks(states.size.ceil_div(2)) {
      @all.push(Move { fork: halves.add(half) })
    }
  }

  @first.push(u32(@all.size))
}

// The states of each half that has been given a number, but isn't yet in the table.
type NewHalves { waiting: Deque<List<u32>> = Deque(), next_fork: u32 }

// Returns the half's number as a fork.
fn NewHalves.add(edit self, states: [u32]) -> u32 {
  @waiting.push_back(states)
  @next_fork += 1
  @next_fork - 1
}

fn MoveTable.fork_count(self) -> Int { @first.size - 1 }

fn MoveTable.from(self, fork: Int) -> [Move] { @all[@first[fork]..@first[fork + 1]] }

// Returns an edge for each move, which has the move's number and goes the other way.
fn MoveTable.reversed(self) -> Network {
  var edges = List<(Int, Int)>()
  for fork in 0..@fork_count() {
    for move in @from(fork) { edges.push((move.fork, fork)) }
  }

  Network.from_edges(@fork_count(), edges) else panic("it has more than 2^30 moves")
}
