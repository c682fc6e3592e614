test "states share a fork if they have the same moves, and both or neither are apart" {
  moves = Graph.of_lists([[1, 2], [1, 2], [], [1, 2], [1], [1, 2]])
  forks = Forks.new(moves, state => state >= 3)
  expect forks.after == [0, 0, 1, 2, 3, 2]
  for state, fork in forks.after {
    expect forks.moves.successors(fork) == moves.successors(state)
  }
}
