import testwalks { Options, Plan }
import ./helpers { flow, refusal, sequences, steps, walks_of }

fn while_loop_after(runs: Str, impossible: Str = "") -> Plan {
  options = Options { already_run: sequences(runs), impossible: sequences(impossible) }
  flow("sa ab ba af", "s", "f").plan(options)
}

test "only what the submitted walks missed gets a new walk" {
  expect walks_of(while_loop_after("saf")) == ["sababaf"]
  expect walks_of(while_loop_after("sababaf")) == ["saf"]
  expect walks_of(while_loop_after("saf sabaf")) == ["sababaf"]
}

test "nothing is left once the plan has been run" {
  expect while_loop_after(walks_of(while_loop_after("")).join(" ")).walks.is_empty()
}

test "the walks that were run come back in order, repeats included" {
  plan = while_loop_after("sabaf saf saf")
  expect plan.already_run.map(walk => walk.steps) == sequences("sabaf saf saf")
}

test "one walk picks up the loops that were missed, though their ways in and out are covered" {
  options = Options { cover: [:edges], already_run: sequences("sabcf") }
  expect walks_of(flow("sa aa ab bb bc cc cf", "s", "f").plan(options)) == ["saabbccf"]
}

test "a walk that was run has to follow real edges from a start" {
  expect while_loop_after("saf sax") fails :already_run(1, :unknown_node("x"))
  expect while_loop_after("sbaf") fails :already_run(0, :no_edge("s", "b"))
  expect while_loop_after("af") fails :already_run(0, :not_from_a_start)
  expect flow("sf", "s", "f").plan(Options { already_run: [[]] }) fails :already_run(0, :empty)
}

test "a refusal names the impossible sequence that a walk went through" {
  expect refusal(() => while_loop_after("saf sabaf", impossible: "bab baf"))
    == "already_run[1] has the impossible sequence b > a > f"
}
