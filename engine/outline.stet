// Decides how many walks there are, and which regions of the maze each goes through.
//
// A region is a strongly connected component, so one walk can cover all that's in it, but can't
// come back once it has left. The walks are a minimum-cost flow between the maze's forks. A unit
// goes from the beginning to the end, and round again for each further walk.
//
// Each region that has a goal gets a pipe that has to carry a unit. That pipe stands for its tour,
// and runs between two gates: a unit arrives at the first from outside, and sets out from the
// second by any of the region's exits. Without loops, most regions are a single state with one way
// in. Those need no gates, since the way in can be that pipe, and this keeps the flow small.

part threading

import graph { Components, Network }
import ./forks { Forks }
import ./tracker { Maze }

// One state of a walk. After a stop that tours its region, the next isn't always one move away.
pub data Stop { state: u32, tours_region: Bool }

type Role =
  | restart  // Leads from the maze's end to its beginning, and carries a unit for each walk.
  | tour     // Leads from a region's first gate to its second.
  | way      // Any other pipe.

// A unit that goes through a pipe makes its stop, if it has one. At least `least_units` have to.
data Pipe { from: u32, to: u32, role: Role = :way, stop: Stop? = none, least_units: u8 = 0 }

fn Pipe.steps(self, maze: Maze) -> u32 {
  if @stop is some(stop) { maze.steps_at(stop.state) } else { 0 }
}

// No route has as many steps as there are states, so no saving in steps is worth another walk.
fn Pipe.cost(self, maze: Maze) -> u32 {
  if @role is :restart { u32(maze.moves.node_count) } else { @steps(maze) }
}

pub type Flow {
  node_count: Size,
  begin: u32,
  end: u32,
  walk_count: u32 = 0,
  pipes: List<Pipe> = [],  // Those that some walk goes through, from `begin` to `end`.
  units: List<u32> = [],   // How many walks go through each of them.
}

// Finds the fewest walks that tour each wanted region once. Those regions have to be usable.
pub fn Flow.new(maze: Maze, regions: Components, wanted: Set<Int>) -> Flow {
  Plumbing { node_count, begin, end, pipes, .. } = take Plumbing.new(maze, regions, wanted)
  var flow = Flow { node_count, begin, end }
  for number, units in cheapest_flow(node_count, pipes, maze) {
    if pipes[number].role is :restart {
      flow.walk_count = units
    } else if units > 0 {
      flow.pipes.push(pipes[number])
      flow.units.push(units)
    }
  }

  flow
}

// Returns the stops that any of the walks make.
pub fn Flow.stops(self) -> List<Stop> { @pipes.filter_map(pipe => pipe.stop) }

// Every pipe that a walk could go through. Its nodes are the forks, and then the gates.
type Plumbing {
  node_count: Size,
  begin: u32,
  end: u32,
  pipes: List<Pipe> = [],
  gates: Map<u32, u32> = Map(),  // The first gate of each region that has them.
}

fn Plumbing.new(maze: Maze, regions: Components, wanted: Set<Int>) -> Plumbing {
  // If a state on a loop shared its fork with one that isn't, a tour could lead to its own
  // entrance.
  forks = Forks.new(maze.moves, state => maze.moves.is_on_cycle(regions, state))
  var region_at: List<u32?> = List.filled(forks.moves.node_count, none)  // Of any usable state.
  for state, fork in forks.after {
    if maze.is_usable(state) { region_at[fork] = regions.labels[state] }
  }

  // A region with a loop has a way in from itself as well.
  var ways_in = List.filled(regions.count, u32(0))
  for fork, region in region_at {
    if region is none { continue }
    for state in forks.moves.successors(fork) { ways_in[regions.labels[state]] += 1 }
  }

  (begin, end) = (forks.after[maze.begin], forks.after[maze.end])
  var plumbing = Plumbing { node_count: forks.moves.node_count, begin, end }
  plumbing.pipes.push(Pipe { from: end, to: begin, role: :restart })
  for region in wanted {
    if ways_in[region] > 1 { plumbing.add_gates(u32(region), forks, regions) }
  }

  for fork, found in region_at {
    region = found else continue
    for state in forks.moves.successors(fork) {
      if not maze.is_usable(state) { continue }
      next = regions.labels[state]
      plumbing.pipes.push(Pipe {
        from: u32(fork),
        to: forks.after[state],
        stop: Stop { state, tours_region: false },
        least_units: if ways_in[next] == 1 and wanted.has(Int(next)) { 1 } else { 0 },
      })

      if next != region and plumbing.gates.get(next) is some(gate) {
        stop = Stop { state, tours_region: true }
        plumbing.pipes.push(Pipe { from: u32(fork), to: gate, stop })
      }
    }
  }

  plumbing
}

fn Plumbing.add_gates(edit self, region: u32, forks: Forks, regions: Components) {
  gate = u32(@node_count)
  @node_count += 2
  @gates[region] = gate
  @pipes.push(Pipe { from: gate, to: gate + 1, role: :tour, least_units: 1 })
  for fork in Set.of(regions.members(region).map(state => forks.after[state])) {
    if forks.moves.successors(fork).any(state => regions.labels[state] != region) {
      @pipes.push(Pipe { from: gate + 1, to: fork })
    }
  }
}

// Returns how many units go through each pipe. The units that have to are placed first. That leaves
// some nodes with too many and others with too few, and the rest of the flow evens them out.
fn cheapest_flow(node_count: Size, pipes: [Pipe], maze: Maze) -> List<u32> {
  var surplus = List.filled(node_count, 0)
  for pipe in pipes {
    surplus[pipe.from] -= pipe.least_units
    surplus[pipe.to] += pipe.least_units
  }

  source = node_count
  sink = source + 1
  total = surplus.sum(units => max(units, 0))
  var ends = pipes.map(pipe => (Int(pipe.from), Int(pipe.to)))

  // Any other walk that went by a tour's pipe would cross the region without paying for its steps.
  var capacities = pipes.map(pipe => if pipe.role is :tour { 0 } else { u32(total) })
  for node, units in surplus {
    if units == 0 { continue }
    ends.push(if units > 0 { (source, node) } else { (node, sink) })
    capacities.push(u32(units.abs()))
  }

  var costs = pipes.map(pipe => pipe.cost(maze))
  costs.grow_to(ends.size, 0)
  network =
    Network.from_edges(sink + 1, ends) else panic("the flow has more than 2^30 nodes or edges")
  flow = network.min_cost_flow(source, sink, capacities, costs, total)
  List.filled_by(pipes.size, number => flow.edge_flows[number] + pipes[number].least_units)
}
