// Decides how many walks there are, and which regions of the maze each goes through.
//
// A region is a strongly connected component, so one walk can cover all that's in it, but can't
// come back once it has left. Each region that has a goal is assigned to one walk, by a
// minimum-cost flow in which a unit is a walk. The region gets two gates: a unit has to arrive at
// the first from outside, and one sets out from the second by any of the region's exits. Between
// the gates of two regions, a unit may go to the maze's end and begin again, which adds a walk.

import graph { Components, Network }
import ./tracker { Maze }

// One state of a walk. After a stop that tours its region, the next is in another region, and isn't
// always one move away.
pub data Stop { state: Int, tours_region: Bool }

// The states and then the gates are the flow's nodes, and the source and the sink come last.
type Layout { state_count: Size, wanted: Set<Int> }

fn Layout.gate_in(self, region: Int) -> Int? { @state_count + 2 * (try @wanted.position(region)) }

fn Layout.gate_out(self, region: Int) -> Int? { (try @gate_in(region)) + 1 }

fn Layout.source(self) -> Size { @state_count + 2 * @wanted.size }

fn Layout.sink(self) -> Size { @source() + 1 }

// Returns the fewest walks that tour each wanted region once. Those regions have to be usable.
pub fn outlines(maze: Maze, regions: Components, wanted: Set<Int>) -> List<List<Stop>> {
  layout = Layout { state_count: maze.moves.node_count, wanted }
  pipes = pipes_for(maze, regions, layout)
  network = Network.from_edges(layout.sink() + 1, pipes.map(pipe => (pipe.from, pipe.to)))
    else panic("the flow has more than 2^30 nodes or edges")

  capacities = pipes.map(pipe => u32(pipe.capacity))
  costs = pipes.map(pipe => u32(pipe.cost))
  flow = network.min_cost_flow(layout.source(), layout.sink(), capacities, costs, wanted.size)
  var units = take flow.edge_flows, found = List<List<Stop>>()
  while follow_unit(network, edit units, maze.end) is not none {
    var stops = List<Stop>(), at = maze.begin
    loop {
      next = follow_unit(network, edit units, at) else panic("a unit only stops at a gate")
      if next == maze.end { break }
      if next < layout.state_count {
        stops.push(Stop { state: next, tours_region: false })
        at = next
        continue
      }

      entrance = maze.moves.successors(at)
          .first_where(state => layout.gate_in(regions.labels[state]) == next)
        else panic("a pipe to a gate stands for a move into its region")

      stops.push(Stop { state: entrance, tours_region: true })
      at = follow_unit(network, edit units, next + 1) else panic("a unit sets out from each gate")
    }

    found.push(stops)
  }

  found
}

data Pipe { from: Int, to: Int, capacity: Int, cost: Int }

fn pipes_for(maze: Maze, regions: Components, layout: Layout) -> List<Pipe> {
  // There are never more units than this.
  capacity = layout.wanted.size

  // No route has as many steps as there are states, so no saving in steps is worth another walk.
  var pipes: List<Pipe> = [
    Pipe { from: maze.end, to: maze.begin, capacity, cost: layout.state_count },
  ]
  for from in 0..layout.state_count {
    if not maze.is_usable(from) { continue }
    cost = Int(maze.steps_at(from))
    for to in maze.moves.successors(from) {
      if not maze.is_usable(to) { continue }
      pipes.push(Pipe { from, to, capacity, cost })
      if regions.labels[from] == regions.labels[to] { continue }
      if layout.gate_in(regions.labels[to]) is some(gate) {
        pipes.push(Pipe { from, to: gate, capacity, cost })
      }

      if layout.gate_out(regions.labels[from]) is some(gate) {
        pipes.push(Pipe { from: gate, to: from, capacity, cost: 0 })
      }
    }
  }

  for gate_in in layout.state_count..layout.source() by 2 {
    pipes.push(Pipe { from: gate_in, to: layout.sink(), capacity: 1, cost: 0 })
    pipes.push(Pipe { from: layout.source(), to: gate_in + 1, capacity: 1, cost: 0 })
  }

  pipes
}

// Uses up one of the units that leave a node, and returns where it goes.
fn follow_unit(network: Network, edit units: List<u32>, from: Int) -> Int? {
  pipes = network.out_edges(from)
  choice = try pipes.find_where(pipe => units[pipe] > 0)
  units[pipes[choice]] -= 1
  Int(network.successors(from)[choice])
}
