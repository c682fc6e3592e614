// Splits the flow into walks.
//
// However that's done, they take as many steps in all. But the more even they are, the more time
// limits they fit, and packing would seldom do as well. So the walks at each node stand in a line,
// with those that have come furthest first, and the first take the pipes with least still to go.

part of outline

// Gives each walk's stops in turn, since all of them together can be far larger than the maze.
pub type Outlines {
  flow: read Flow,
  leaving: List<List<u32>>,  // Each node's pipes, in the order in which its line takes them.
  places: List<Places>,
  given: u32 = 0,
}

// A pipe's walks stay together, in order. This is where the first stands in the line at each end.
data Places { from: u32 = 0, to: u32 = 0 }

// This goes by steps, since times alone mustn't change a walk.
pub fn Flow.outlines(self, maze: Maze) -> Outlines {
  steps = @pipes.map(pipe => pipe.steps(maze))
  network = Network.from_edges(@node_count, @pipes.map(pipe => (Int(pipe.from), Int(pipe.to))))
    else panic("it's part of the flow's own network")
  last_first = network.graph.reverse_toposort() catch _ { panic("a cheapest flow has no loop") }
  leaving = @shortest_first(network, last_first, steps)
  places = @lined_up(network, last_first, steps, leaving)
  Outlines { flow: self, leaving, places }
}

// Sorts each node's pipes by how far their walks have to go, on average.
fn Flow.shortest_first(self, network: Network, last_first: [u32], steps: [u32]) -> List<List<u32>> {
  var leaving = List.filled(@node_count, List<u32>()), to_go = List.filled(@node_count, 0.0)
  for node in last_first {
    numbers = network.out_edges(node)
    leaving[node] = numbers.sorted_by(number => F64(steps[number]) + to_go[@pipes[number].to])
    walks = F64(numbers.sum(number => Int(@units[number])))
    for number in numbers {
      to_go[node] += (F64(steps[number]) + to_go[@pipes[number].to]) * F64(@units[number]) / walks
    }
  }

  leaving
}

// Lines up the walks at each node, and returns each pipe's places.
fn Flow.lined_up(
  self,
  network: Network,
  last_first: [u32],
  steps: [u32],
  leaving: [List<u32>],
) -> List<Places> {
  back = network.reversed()
  var places = List.filled(@pipes.size, Places {})

  // How many steps each pipe's first walk has taken when it comes out. That's its longest.
  var furthest = List.filled(@pipes.size, u32(0))
  for _, node in reverse last_first {
    arriving = back.out_edges(node).sorted_by(number => -Int(furthest[number]))
    var place: u32 = 0
    for number in arriving {
      places[number].to = place
      place += @units[number]
    }

    place = 0
    for number in leaving[node] {
      places[number].from = place
      came_by = arriving[..arriving.partition_point(each => places[each].to <= place)].last()
      furthest[number] = steps[number] + (came_by.map(earlier => furthest[earlier]) else 0)
      place += @units[number]
    }
  }

  places
}

pub Outlines is Iterator {
  fn next(edit self) -> List<Stop>? {
    if @given == @flow.walk_count { return none }
    var stops = List<Stop>(), at = @flow.begin, place = @given
    @given += 1
    loop {
      numbers = @leaving[at]
      number = numbers[numbers.partition_point(each => @places[each].from <= place) - 1]
      place = place - @places[number].from + @places[number].to
      at = @flow.pipes[number].to
      if at == @flow.end { return stops }
      if @flow.pipes[number].stop is some(stop) { stops.push(stop) }
    }
  }
}
