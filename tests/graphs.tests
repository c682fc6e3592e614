import testwalks { FlowGraph, Options, Steps }
import ./helpers { flow, spelled }

test "a graph needs a start and a finish" {
  expect flow("sf", "", "f") fails :no_start
  expect flow("sf", "s", "") fails :no_finish
}

test "a misspelled start or finish is refused" {
  expect flow("sf", "sS", "f") fails :unknown_node("S")
  expect flow("sf", "s", "fF") fails :unknown_node("F")
}

test "a node that's a start and a finish needs no edges" {
  expect flow("", "a", "a").edge_pairs().is_empty()
}

test "the edge pairs of a while loop" {
  expect spelled(flow("sa ab ba af", "s", "f").edge_pairs()) == "sab saf aba bab baf"
}

test "an edge pair may use a self-loop twice" {
  expect spelled(flow("sa aa af", "s", "f").edge_pairs()) == "saa saf aaa aaf"
}

test "an edge that's given twice counts once" {
  expect spelled(flow("sa af sa", "ss", "f").edge_pairs()) == "saf"
}

test "names that differ only in case or by a space are different nodes, and a name may be empty" {
  names: Steps = ["Home", "home", "home ", ""]
  graph = FlowGraph.new([("Home", "home"), ("home", "home "), ("home ", "")], ["Home"], [""])
  plan = graph.plan(Options { cover: [:edges] })
  expect plan.requirements.size == 3 and plan.walks.map(walk => walk.steps) == [names]
}
